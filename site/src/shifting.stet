// Moving a stone, as a drag or an arrow key asks, and the snag if the reef refuses.
import ./reef { Refusal }
import ./space { Across, scene_width }
import ./visit

// A move that the reef wouldn't allow.
pub data Snag { stone: Size, x: Across, refusal: Refusal }

pub var snag: Snag? = none

pub fn forget_snag() { @snag = none }

// Moves a stone to the next place where it can rest, eastward if `step` is positive. One step might
// only roll back off a neighbor or land on coral, so this tries more and more of them.
pub fn nudge(which: Size, step: Int) {
  require step != 0

  start = center_x(which)
  for steps in 1..=scene_width / step.abs() {
    x = Across.of(start + steps * step) else return
    rest = visit.sea.reef.seabed.with_stone_at(which, x).stones[which].center.x
    if (rest - start) * step <= 0 { continue }
    shift(which, x)
    if @snag?.refusal != :crushes { return }
  }
}

pub fn shift(which: Size, x: Across) {
  @snag = none
  _ = visit.shift_stone(which, x) catch refusal { @snag = Snag { stone: which, x, refusal } }
}

pub fn center_x(which: Size) -> Across { visit.sea.reef.seabed.stones[which].center.x }
