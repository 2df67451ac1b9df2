// Moving a stone. It slides over the seabed as it's dragged, so wherever a drag is cut short, the
// stone is already somewhere that it may stay.
import ./reef { Refusal }
import ./space { Across, scene_width }
import ./visit

// A press may slip this many pixels sideways before it's a drag. Even a move of nothing would pull
// a stone out of its pile, and put it on top.
const longest_slip = 5.0

// `offset` is how far the pointer was from the stone's center when it took hold, and `window_x` is
// where it was then, in the window's pixels.
data Hold { stone: Size, pointer_id: Int, offset: F64, window_x: F64, is_drag: Bool = false }

// A move that the reef wouldn't allow.
pub data Snag { stone: Size, x: Across, refusal: Refusal }

var hold: Hold? = none
pub var snag: Snag? = none

pub live held_stone = @hold?.stone

pub fn forget_snag() { @snag = none }

pub fn take_hold(which: Size, pointer_id: Int, x: F64, window_x: F64) {
  @hold = Hold { stone: which, pointer_id, offset: x - F64(center_x(which)), window_x }
}

pub fn drag(pointer_id: Int, x: F64, window_x: F64) {
  held = @hold else return
  if held.pointer_id != pointer_id { return }
  if not held.is_drag and (window_x - held.window_x).abs() <= longest_slip { return }
  @hold = Hold { ..held, is_drag: true }
  shift(held.stone, (x - held.offset).round().to_int_clamped(0, scene_width))
}

pub fn let_go(pointer_id: Int) {
  if @hold?.pointer_id == pointer_id { drop() }
}

pub fn drop() { (@hold, @snag) = (none, none) }

// Moves a stone to the next place where it can rest, eastward if `step` is positive. One step might
// only roll back off a neighbor or land on coral, so this tries more and more of them.
pub fn nudge(which: Size, step: Int) {
  require step != 0

  start = center_x(which)
  for steps in 1..=scene_width / step.abs() {
    x = Across.of(start + steps * step) else return
    rest = visit.sea.reef.seabed.with_stone_at(which, x).stones[which].center.x
    if (rest - start) * step <= 0 { continue }
    shift(which, x)
    if @snag?.refusal != :crushes { return }
  }
}

fn shift(which: Size, x: Across) {
  @snag = none
  _ = visit.shift_stone(which, x) catch refusal { @snag = Snag { stone: which, x, refusal } }
}

fn center_x(which: Size) -> Across { visit.sea.reef.seabed.stones[which].center.x }
