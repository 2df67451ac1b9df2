// A press in the scene, from going down to its click. The browser reports it in these steps, which
// scene.stet passes on to the functions below, in the same order.
//
// 1. pointerdown decides what the press is for.
// 2. mousedown is where a stone would take the focus. A finger's comes late, just before its click.
// 3. Each pointermove may drag a stone, or take the aim too far for a cut.
// 4. pointerup or pointercancel lets go of a stone.
// 5. lostpointercapture lets go of the mark, wherever the pointer is by then.
// 6. click settles a larva, cuts or taps. It doesn't come after every press.
import browser
import ./hand
import ./larva
import ./pointing { is_finger, position_in_scene, position_in_water, target_of }
import ./prune
import ./shifting
import ./space { Vector, scene_width }

// A press may slip this many pixels sideways before it's a drag. Even a move of nothing would pull
// a stone out of its pile, and put it on top.
const longest_slip = 5.0

// A press that strays further than this many millimeters cuts nothing, and a finger that ends as
// far away on a stone has swiped and not tapped.
const longest_stray = 26.0

pub type Control = water | stone(Size)

// `offset` is how far the pointer was from the stone's center when it took hold, and `window_x` is
// where it was then, in the window's pixels.
data Hold { stone: Size, pointer_id: Int, offset: F64, window_x: F64, is_drag: Bool = false }

type Stage =
  // A press that moves a stone goes through these two.
  | holding_stone(Hold)
  | done_with_stone
  // The mouse's press with Prune goes through these two, and is a tap once it has had its click.
  | holding_mark(may_cut: Bool)
  | awaiting_click(may_cut: Bool)
  // Any other press on coral that's in front of a stone. One on the water needs only its click.
  | tap

data Press { control: Control, start: Vector, stage: Stage }

fn Press.hold(self) -> Hold? {
  if @stage is :holding_stone(hold) { hold } else { none }
}

// Returns none unless this is the mouse's press with Prune, and it hasn't had its click.
fn Press.may_cut(self) -> Bool? {
  if @stage is :holding_mark(may_cut) | :awaiting_click(may_cut) { may_cut } else { none }
}

fn Press.is_under_way(self) -> Bool { @hold() is not none or @may_cut() is not none }

// The latest press on each control, and any earlier one that's still under way. Two can be under
// way at once, since one pointer may drag a stone while another prunes.
var presses: List<Press> = []

// At most one press holds a stone, and at most one is on its way to a cut.
live current_hold: Hold? = @presses.filter_map(press => press.hold()).first()
live pending_cut: Bool? = @presses.filter_map(press => press.may_cut()).first()

pub live held_stone = @current_hold?.stone

// Nothing else can be marked while the button is down.
pub live holds_mark = @presses.any(press => press.stage is :holding_mark(_))

// Step 1. While Prune is chosen, coral comes first where it overlaps a stone, so that every foot
// can be reached.
pub fn go_down(event: PointerEvent, control: Control) {
  if event.button != 0 { return }
  start = position_in_scene(event)
  if control is :stone(stone) and not prune.has_coral_at(start) {
    hold_stone(event, stone, start)
  } else if hand.is_pruning and not is_finger(event) and @held_stone is none {
    hold_mark(event, control, start)
  } else if control != :water {
    add(Press { control, start, stage: :tap })
  }
}

// This takes over from any other press that's holding a stone.
fn hold_stone(event: PointerEvent, stone: Size, start: Vector) {
  prune.unmark()
  end_hold()
  offset = start.x - F64(shifting.center_x(stone))
  hold = Hold { stone, pointer_id: event.id, offset, window_x: event.client_x }
  add(Press { control: :stone(stone), start, stage: :holding_stone(hold) })
}

// This takes over from any earlier press that never had its click.
fn hold_mark(event: PointerEvent, control: Control, start: Vector) {
  // With the pointer captured, a slip from the water onto a stone is still a click.
  if target_of(event) is some(pressed) { pressed.set_pointer_capture(event.id) }
  prune.renew_mark()
  end_cut()

  // The keys or a finger may have marked a piece that's somewhere else.
  add(Press { control, start, stage: :holding_mark(hand.is_aimed_at(start)) })
  hand.aim_at(start)
}

// Step 2.
pub fn mouse_down_on_stone(event: PointerEvent, stone: Size) {
  // If the stone took the focus from the water, that would lose the mark.
  if start_on_coral(stone) is not none { event.prevent_default() }

  // The second half of a double click on a foot mustn't move the stone that the first freed.
  if hand.is_pruning and event.click_count > 1 { drop_stone() }
}

// Step 3, for a stone. It slides over the seabed as it's dragged, so wherever a drag is cut short,
// the stone is already somewhere that it may stay.
pub fn drag(event: PointerEvent) {
  held = @current_hold else return
  if held.pointer_id != event.id { return }
  if not held.is_drag and (event.client_x - held.window_x).abs() <= longest_slip { return }
  for edit press in @presses {
    if edit press.stage is :holding_stone(hold) { hold.is_drag = true }
  }

  x = position_in_scene(event).x - held.offset
  shifting.shift(held.stone, x.round().to_int_clamped(0, scene_width))
}

// Step 3, for a cut. This hears of every move of the aim, so the keys can spoil a press too.
pub fn note_aim(aim: Vector?) {
  for edit press in @presses {
    if press.stage is :holding_mark(_) and not press.start.is_within(longest_stray, aim) {
      press.stage = :holding_mark(false)
    }
  }
}

// Step 4.
pub fn let_go_of_stone(event: PointerEvent) {
  if @current_hold?.pointer_id == event.id { drop_stone() }
}

// Step 5. The marked piece may have gone while the button was down.
pub fn let_go_of_mark(event: PointerEvent) {
  if is_finger(event) { return }
  may_cut = (@pending_cut else return) and prune.marked is not none
  set_cut_stage(:awaiting_click(may_cut))
  if not may_cut { prune.mark_aim() }
}

// Step 6. The second half of a double click would only land on the first one's larva, or cut its
// stump.
pub fn click(event: PointerEvent, control: Control) {
  position = if control == :water { position_in_water(event) } else { position_in_scene(event) }

  // A click on a stone only counts if it's for the coral in front.
  if control is :stone(stone) {
    start = start_on_coral(stone) else return
    if is_finger(event) and not position.is_within(longest_stray, start) { return }
  }

  if not hand.is_pruning {
    hand.aim_at(position)
    if event.click_count == 1 { larva.release() }
  } else if not is_finger(event) and @pending_cut is some(may_cut) {
    if may_cut and event.click_count == 1 { prune.cut_piece() }
    end_cut()
    prune.mark_aim()
  } else {
    prune.tap(position)
  }
}

fn add(take press: Press) {
  @presses.retain(other => other.control != press.control or other.is_under_way())
  @presses.push(press)
}

// Returns where the latest press on a stone began, unless it was for moving that stone.
fn start_on_coral(stone: Size) -> Vector? {
  press = try @presses.last_where(it => it.control == :stone(stone))
  if press.stage is :holding_stone(_) | :done_with_stone { none } else { press.start }
}

fn drop_stone() {
  end_hold()
  shifting.forget_snag()
}

fn end_hold() {
  for edit press in @presses {
    if press.stage is :holding_stone(_) { press.stage = :done_with_stone }
  }
}

fn end_cut() { set_cut_stage(:tap) }

fn set_cut_stage(stage: Stage) {
  for edit press in @presses {
    if press.may_cut() is not none { press.stage = stage }
  }
}
