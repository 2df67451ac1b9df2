// The line of help at the bottom of the scene, which follows what the visitor is doing.
import ./grip
import ./hand
import ./reef { Refusal }
import ./visit

live words = advice()

pub view Hint() {
  <p class="hint" id="hint">{@words}</p>
}

fn advice() -> Text {
  if grip.snag is some(snag) { return snag.refusal.reason }
  if grip.stone is some(stone) {
    if visit.sea.reef.is_anchored(visit.sea.reef.seabed.stones[stone]) {
      return Refusal.anchored.reason
    }

    return "Drag the stone to bend the current. Piled up, stones lift a larva into faster water."
  }

  if visit.sea.reef.larvae_left() == 0 {
    return "All your larvae have settled. Let the decades pass."
  }

  if hand.pointer is none {
    return "Pick a spot in the water to settle a larva below it, or drag a stone to bend the current."
  }

  if hand.landing is none { return Refusal.crowded.reason }
  "Settle a {hand.species.title.lower_ascii()} here. {hand.species.habit}"
}
