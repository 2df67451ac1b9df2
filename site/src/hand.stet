// The tool that the visitor has chosen, and where it's aimed.
import ./larva
import ./press
import ./prune
import ./space { Vector }
import ./species { Species }
import ./sway
import ./visit

// Pointing picks out the nearest polyp that's drawn within this many millimeters.
const pointing_reach = 26.0

pub var species = Species.fan
pub var is_pruning = false

// The place in the scene that the pointer or the arrow keys have picked.
pub var aim: Vector? = none

// The branch that the aim is on. Pointing at coral is for looking, and settles no larva.
pub live branch: Size? = if @is_pruning { none } else { branch_at(try @aim) }

pub fn polyp_at(position: Vector) -> Size? {
  sway.polyp_drawn_at(visit.sea, position, pointing_reach, visit.tick_part)
}

fn branch_at(position: Vector) -> Size? {
  visit.sea.reef.coral.polyps[try polyp_at(position)].branch
}

pub fn is_aimed_at(position: Vector) -> Bool { position.is_within(pointing_reach, @aim) }

pub fn choose(chosen: Species) {
  (@species, @is_pruning) = (chosen, false)
  aim_at(if prune.awaits_tap { none } else { @aim })
}

pub fn choose_pruning() {
  @is_pruning = true
  prune.mark_aim()
}

// Moves the aim, and tells the three parts that follow it.
pub fn aim_at(position: Vector?) {
  if position != @aim { larva.note_new_aim() }
  @aim = position
  press.note_aim(position)
  prune.mark_aim()
}

pub fn look_away() {
  if not prune.awaits_tap { aim_at(none) }
}

pub fn use_tool() {
  if @is_pruning { prune.cut_piece() } else { larva.release() }
}
