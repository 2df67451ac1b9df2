// Keeps the reef in this browser from one visit to the next.
import json { Json }
import storage
import widgets/toasts
import ./opening
import ./reef { Reef }
import ./sea { Sea, Tide }
import ./visit

const saving_interval = 8s

// A drag is many changes in a row, so they're saved once they've stopped for this long.
const lull = 250ms

// The current isn't saved, since it follows from the reef. A reef that breaks a rule can't be read.
// `is_growing` is whether time goes on passing in the tab that saved it.
data Saved { reef: Reef? = none, tide: Tide = :turning, is_growing: Bool = true }
Saved is Json

live slot = storage.slot("marine-snow", Saved {}, on.outside_change: follow_other_tab())

// What visit.stet's two counts of changes were when the sea was last saved or loaded.
var all_changes_saved = 0
var hand_made_changes_saved = 0

pub fn opening_sea() -> Sea { saved_sea() else opening.first_sea() }

fn saved_sea() -> Sea? {
  Sea(try @slot.value.reef, @slot.value.tide, Random.below(1_000_000))
}

// The slot keeps a copy of what it couldn't read, under another key.
task report_unreadable_reef {
  if @slot.is_unreadable {
    toasts.show(
      "Your saved reef couldn't be read, so this is a fresh one.",
      kind: :warning,
      duration: 0s,
    )
  }
}

fn save() {
  // A tab that has been asleep hasn't heard what the others saved meanwhile.
  @slot.read_again()
  if @all_changes_saved == visit.all_changes { return }
  @slot.set(Saved { reef: visit.sea.reef, tide: visit.sea.tide, is_growing: is_growing_here() })
  if not @slot.has_failed { mark_as_saved() }
}

// A hidden tab gets no frames, so it stands still.
fn is_growing_here() -> Bool {
  Window.is_visible() and (visit.pace != :paused or visit.is_skipping)
}

fn mark_as_saved() {
  (@all_changes_saved, @hand_made_changes_saved) = (visit.all_changes, visit.hand_made_changes)
}

task save_each_hand_made_change {
  restart on visit.hand_made_changes

  await sleep(lull)
  if @hand_made_changes_saved != visit.hand_made_changes { save() }
}

task save_now_and_then {
  loop {
    await sleep(saving_interval)
    save()
  }
}

task save_on_leaving {
  loop {
    await Window.wait_for(["visibilitychange", "pagehide"])
    save()
  }
}

// Two tabs that both ran would keep overwriting each other, so the one that saves first carries on.
fn follow_other_tab() {
  // What the visitor has just done here is about to be saved, and the other tab will follow that.
  if @hand_made_changes_saved != visit.hand_made_changes { return }

  visit.show(saved_sea() else return)
  if @slot.value.is_growing and is_growing_here() {
    visit.set_pace(:paused)
    toasts.show("This reef is growing in another window, so it's paused here.")
  }

  mark_as_saved()
}
