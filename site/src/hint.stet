// The line of help at the bottom of the scene, which follows what the visitor is doing.
import ./hand
import ./visit

live words = advice()

pub view Hint() {
  <p class="hint" id="hint">{@words}</p>
}

fn advice() -> Text {
  if visit.sea.reef.larvae_left() == 0 {
    return "All your larvae have settled. Let the decades pass."
  }

  if hand.pointer is none {
    return "Pick a spot in the water to settle a larva below it."
  }

  if hand.landing is none { return "There's no room for a larva there." }
  "Settle a {hand.species.title.lower_ascii()} here. {hand.species.habit}"
}
