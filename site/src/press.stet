// A press of the mouse's button with Prune.
import ./hand
import ./larva
import ./prune
import ./space { Vector }

// A press cuts nothing once it has strayed further than this many millimeters.
pub const longest_stray = 26.0

// It's kept until its click, which comes once the button is up.
data Press { start: Vector, may_cut: Bool, is_down: Bool = true }

var press: Press? = none

// Nothing else can be marked while the button is down.
pub live holds_mark = @press?.is_down == true

pub fn press_at(position: Vector) {
  prune.renew_mark()

  // The keys or a finger may have marked a piece that's somewhere else.
  @press = Press { start: position, may_cut: hand.is_aimed_at(position) }
  hand.aim_at(position)
}

pub fn note_aim(aim: Vector?) {
  if edit @press is some(press)
      and press.is_down
      and not press.start.is_within(longest_stray, aim) {
    press.may_cut = false
  }
}

pub fn let_go() {
  held = @press else return
  may_cut = held.may_cut and prune.marked is not none
  @press = Press { ..held, may_cut, is_down: false }
  if not may_cut { prune.mark_aim() }
}

// `count` is how many clicks there have been in a row. The second half of a double click would only
// land on the first one's larva, or cut its stump.
pub fn click(position: Vector, count: Int, is_finger: Bool) {
  if not hand.is_pruning {
    hand.aim_at(position)
    if count == 1 { larva.release() }
  } else if not is_finger and @press is some(press) {
    if press.may_cut and count == 1 { prune.cut_piece() }
    @press = none
    prune.mark_aim()
  } else {
    prune.tap(position)
  }
}
