// The Prune tool: the piece that it has marked, and cutting that piece.
import ./census
import ./hand
import ./piece { Piece }
import ./press
import ./space { Vector }
import ./undo
import ./visit

// A second tap cuts if it lands within this many millimeters of the first.
const second_tap_reach = 26.0

// The polyp that the aim was on when it last moved. The mark stays on that polyp as it sways, so
// the piece doesn't change just as it's about to be cut. It lapses once `visit.replacements` has
// gone up, since the polyp was in another sea.
data Mark { polyp: Size, replacements: Int, is_tapped: Bool = false }

var mark: Mark? = none

pub live marked: Size? = if @mark is some(mark) and mark.replacements == visit.replacements {
  mark.polyp
} else if press.holds_mark {
  none
} else {
  hand.polyp_at(try hand.aim)
}

// A finger's mark outlasts its touch, and waits for a second tap.
pub live awaits_tap =
  @mark is some(mark) and mark.is_tapped and mark.replacements == visit.replacements

// What a cut would take now.
pub live piece: Piece? = if hand.is_pruning {
  Piece(visit.sea.reef.coral.polyps, try @marked)
} else {
  none
}

pub live cutting: census.Cutting? = census.cutting_of(visit.sea.reef, try @piece)

// Moves the mark to whatever is at the aim, unless a press is holding it where it is.
pub fn mark_aim() {
  if press.holds_mark { return }
  set_mark(if hand.is_pruning and hand.aim is some(aim) { hand.polyp_at(aim) } else { none })
}

// Readies the piece that's shown as marked for a press to hold, however it came to be marked.
pub fn renew_mark() { set_mark(@marked) }

fn set_mark(chosen: Size?) {
  @mark = chosen.map(polyp => Mark { polyp, replacements: visit.replacements })
}

pub fn unmark() {
  if hand.is_pruning { hand.aim_at(none) }
}

// Whether Prune has coral to work on here. A marked polyp counts even if it has swayed away.
pub fn has_coral_at(position: Vector) -> Bool {
  hand.is_pruning
    and ((@piece is not none and hand.is_aimed_at(position)) or hand.polyp_at(position) is not none)
}

// A first tap marks a piece, and a second in the same place cuts it.
pub fn tap(position: Vector) {
  if @awaits_tap and position.is_within(second_tap_reach, hand.aim) {
    cut_piece()
    hand.aim_at(none)
  } else {
    hand.aim_at(position)
    if edit @mark is some(mark) { mark.is_tapped = true }
  }
}

pub fn cut_piece() {
  taken = @cutting else return
  visit.cut(taken.root)
  @mark = none
  mark_aim()
  undo.offer(
    if taken.is_whole_colony {
      "{taken.colony} has been cut away."
    } else {
      "Cut {taken.polyps.with_noun("polyp", "polyps")} from {taken.colony}."
    }
  )
}
