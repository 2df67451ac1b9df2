// What the visitor is pointing at, and what they do with it.
import widgets/toasts
import ./census
import ./piece { Piece }
import ./space { Spot, Vector }
import ./species { Species }
import ./sway
import ./visit

// These are in millimeters. Pointing picks out the nearest polyp within the first, a press may
// stray no further than the second, and a second tap has to land within the third of the first tap.
const pointing_reach = 26.0
pub const longest_stray = 26.0
const second_tap_reach = 26.0

const keyboard_start = Vector { x: 1200.0, y: 900.0 }

pub var species = Species.fan
pub var is_pruning = false

// Where the pointer is in the scene. The arrow keys move it too.
pub var pointer: Vector? = none

// Whether it was the keys that moved it last.
var is_steered = false

// Whether the pointer is still where it was when its larva settled.
pub var has_just_settled = false

// The polyp that the pointer was on when it last moved. The mark stays on that polyp as it sways,
// so the piece doesn't change just as it's about to be cut. It lapses once `visit.replacements` has
// gone up, since the polyp was in another sea.
data Mark { polyp: Size, replacements: Int, is_tapped: Bool = false }

var mark: Mark? = none

// A press of the mouse's button with Prune. It's kept until its click, which comes once the button
// is up.
data Press { start: Vector, may_cut: Bool, is_down: Bool = true }

var press: Press? = none

// Nothing else can be marked while the button is down.
live is_pressing = @press?.is_down == true

live marked: Size? = if @mark is some(mark) and mark.replacements == visit.replacements {
  mark.polyp
} else if @is_pressing {
  none
} else {
  polyp_at(try @pointer)
}

// A finger's mark outlasts its touch, and waits for a second tap.
pub live awaits_tap =
  @mark is some(mark) and mark.is_tapped and mark.replacements == visit.replacements

// What a cut would take now.
pub live piece: Piece? = if @is_pruning {
  Piece(visit.sea.reef.coral.polyps, try @marked)
} else {
  none
}

pub live cutting: census.Cutting? = census.cutting_of(visit.sea.reef, try @piece)

// The branch that the pointer is on. Pointing at coral is for looking, and settles no larva.
pub live branch: Size? = if @is_pruning { none } else { branch_at(try @pointer) }

// Where a larva would settle if it were let go now.
pub live landing: Spot? = if @branch is none and not @is_pruning {
  landing_below(try @pointer)
} else {
  none
}

fn polyp_at(position: Vector) -> Size? {
  sway.polyp_drawn_at(visit.sea, position, pointing_reach, visit.tick_part)
}

fn branch_at(position: Vector) -> Size? {
  visit.sea.reef.coral.polyps[try polyp_at(position)].branch
}

fn landing_below(position: Vector) -> Spot? {
  spot = visit.sea.reef.seabed.surface_at(position.spot().x)
  if visit.sea.reef.why_not_settle(spot) is none { spot } else { none }
}

pub fn choose(chosen: Species) {
  (@species, @is_pruning) = (chosen, false)
  point_at(if @awaits_tap { none } else { @pointer })
}

pub fn choose_pruning() {
  @is_pruning = true
  point_at(@pointer)
}

pub fn point_at(position: Vector?) {
  if position != @pointer { @has_just_settled = false }
  @pointer = position
  if edit @press is some(press) and press.is_down {
    if not press.start.is_within(longest_stray, position) { press.may_cut = false }
    return
  }

  @mark = if @is_pruning and position is some(at) and polyp_at(at) is some(polyp) {
    Mark { polyp, replacements: visit.replacements }
  } else {
    none
  }
}

// A finger only marks by tapping, so that a second tap which slides a little keeps the first's
// mark.
pub fn hover(position: Vector, is_finger: Bool) {
  @is_steered = false
  if not (is_finger and @is_pruning) { point_at(position) }
}

// The keys can scroll the water out from under a resting mouse, which mustn't spoil their aim.
pub fn end_hover() {
  if not @is_steered { look_away() }
}

pub fn look_away() {
  if not @awaits_tap { point_at(none) }
}

pub fn move_pointer(step: Vector) {
  @is_steered = true
  point_at(((@pointer else keyboard_start) + step).spot().vector())
}

pub fn press_at(position: Vector) {
  @mark = @marked.map(polyp => Mark { polyp, replacements: visit.replacements })

  // The keys or a finger may have marked a piece that's somewhere else.
  @press = Press { start: position, may_cut: is_near_pointer(position) }
  point_at(position)
}

pub fn let_go() {
  held = @press else return
  may_cut = held.may_cut and @marked is not none
  @press = Press { ..held, may_cut, is_down: false }
  if not may_cut { point_at(@pointer) }
}

// `count` is how many clicks there have been in a row. The second half of a double click would only
// land on the first one's larva, or cut its stump.
pub fn click(position: Vector, count: Int, is_finger: Bool) {
  if not @is_pruning {
    point_at(position)
    if count == 1 { release_larva(position) }
  } else if not is_finger and @press is some(press) {
    if press.may_cut and count == 1 { cut_piece() }
    @press = none
    point_at(@pointer)
  } else {
    tap(position)
  }
}

fn tap(position: Vector) {
  if @awaits_tap and position.is_within(second_tap_reach, @pointer) {
    cut_piece()
    point_at(none)
  } else {
    point_at(position)
    if edit @mark is some(mark) { mark.is_tapped = true }
  }
}

fn is_near_pointer(position: Vector) -> Bool { position.is_within(pointing_reach, @pointer) }

// Whether a press here is for Prune, even if it's on a stone.
pub fn would_prune(position: Vector) -> Bool {
  @is_pruning
    and ((@piece is not none and is_near_pointer(position)) or polyp_at(position) is not none)
}

pub fn unmark() {
  if @is_pruning { point_at(none) }
}

pub fn use_tool() {
  position = @pointer else return move_pointer(Vector {})
  if @is_pruning { cut_piece() } else { release_larva(position) }
}

fn cut_piece() {
  taken = @cutting else return
  visit.cut(taken.root)
  @mark = none
  point_at(@pointer)
  offer_undo(
    if taken.is_whole_colony {
      "{taken.colony} has been cut away."
    } else {
      "Cut {taken.polyps.with_noun("polyp", "polyps")} from {taken.colony}."
    }
  )
}

fn release_larva(position: Vector) {
  if @branch is not none { return }
  _ = visit.settle(@species, position.spot().x) catch refusal { return toasts.show(refusal.reason) }
  @has_just_settled = true
  name = visit.colonies.last()?.name() else panic("no larva has settled")
  offer_undo("{name} has settled.")
}

// Undoing goes back to the very moment before, so the offer is brief.
action offer_undo(news: Text) {
  restart if running

  if await toasts.show_with_button(news, "Undo", duration: 6s) { visit.undo() }
}

task withdraw_undo {
  run while not visit.can_undo

  offer_undo.stop()
}
