// The line of help at the bottom of the scene, which follows what the visitor is doing.
import ./census
import ./grip
import ./hand
import ./lens { shade_colors }
import ./reef { Refusal }
import ./visit

live words = stone_advice() else (branch_report() else larva_advice())

pub view Hint() {
  <div class="caption">
    if visit.lens.legend(visit.sea.reef) is some((least, most)) {
      <p class="legend">
        <span>{least}</span>
        <span class="shades">
          for i, color in shade_colors key i { <i style.background-color={color}></i> }
        </span>
        <span>{most}</span>
      </p>
    }
    <p class="hint" id="hint">{@words}</p>
  </div>
}

fn stone_advice() -> Text? {
  if grip.snag is some(snag) { return snag.refusal.reason }
  stone = visit.sea.reef.seabed.stones[try grip.stone]
  if visit.sea.reef.is_anchored(stone) { return Refusal.anchored.reason }
  "Drag the stone to bend the current. Piled up, stones lift a larva into faster water."
}

fn branch_report() -> Text? {
  branch = census.branch_of(visit.sea.reef, try hand.branch)
  colony =
    visit.colonies.first_where(it => it.foot == branch.foot) else panic("a branch has no colony")
  polyps = branch.polyps.with_noun("polyp", "polyps")
  tenant = if branch.is_a_home { " A brittle star has chosen it." } else { "" }
  "{colony.name()}: this branch has {polyps}, and a recent catch of {branch.recent_flakes.to_fixed(1)} flakes.{tenant}"
}

fn larva_advice() -> Text {
  if visit.sea.reef.larvae_left() == 0 {
    return "All your larvae have settled. Point at a branch to see how it's feeding."
  }

  if hand.pointer is none {
    return "Pick a spot in the water to settle a larva below it, or drag a stone to bend the current."
  }

  if hand.landing is none {
    if hand.has_just_settled { return "Your larva has settled. Pick another spot for the next." }
    return Refusal.crowded.reason
  }

  "Settle a {hand.species.title.lower_ascii()} here. {hand.species.habit}"
}
