// Whether the page is following the pointer or the keys. That's two questions, since a visitor can
// aim in the water with one of them, and then use the other somewhere else.
import ./hand
import ./press
import ./prune
import ./shifting
import ./space { Vector }

// The keys aim from here if nothing is aimed at yet.
const keys_start = Vector { x: 1200.0, y: 900.0 }

type Input = pointer | keys

// Which was used last anywhere on the page. It decides which stone the hint is about.
var used_last = Input.pointer

// Which was used last to aim in the scene. It decides whether the aim ends when the pointer leaves.
var aimed_last = Input.pointer

// Where the pointer last was in the window.
var pointer_place: (F64, F64)? = none

var pointed_stone: Size? = none
var focused_stone: Size? = none

// The stone that the hint and the flow lines are for.
pub live stone: Size? = if press.held_stone is some(held) {
  held
} else if @used_last == :keys {
  @focused_stone
} else {
  @pointed_stone
}

// A browser may report a move where there was none, as when its tab comes back.
pub fn is_resting(event: PointerEvent) -> Bool {
  @used_last == :keys and @pointer_place == (event.client_x, event.client_y)
}

// The keys that lead to another tab or window aren't meant for the page.
pub fn is_for_page(event: KeyEvent) -> Bool {
  not (event.ctrl or event.alt or event.meta or event.key == "Shift")
}

pub fn turn_to_pointer(event: PointerEvent) {
  (@used_last, @pointer_place) = (:pointer, (event.client_x, event.client_y))
  if press.held_stone is none { shifting.forget_snag() }
}

pub fn turn_to_keys() {
  @used_last = :keys
  if @focused_stone is not none { prune.unmark() }
}

pub fn point_at_stone(which: Size?) { @pointed_stone = which }

pub fn focus_on_stone(which: Size?) {
  // A stone hears that it has the focus again each time that the visitor comes back to the tab.
  if which == @focused_stone { return }
  @focused_stone = which
  if press.held_stone is not none { return }
  shifting.forget_snag()
  if which is not none { turn_to_keys() }
}

// A finger only marks by tapping, so that a second tap which slides a little keeps the first's
// mark.
pub fn aim_by_pointer(position: Vector, is_finger: Bool) {
  @aimed_last = :pointer
  if not (is_finger and hand.is_pruning) { hand.aim_at(position) }
}

// The keys can scroll the water out from under a resting mouse, which mustn't spoil their aim.
pub fn end_pointer_aim() {
  if @aimed_last == :pointer { hand.look_away() }
}

pub fn aim_by_keys(step: Vector) {
  @aimed_last = :keys
  hand.aim_at(((hand.aim else keys_start) + step).spot().vector())
}
