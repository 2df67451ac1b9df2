// The line of help at the bottom of the scene, which follows what the visitor is doing.
import ./attention
import ./census
import ./hand
import ./larva
import ./lens { shade_colors }
import ./prune
import ./reef { Refusal }
import ./shifting
import ./species { crumbs_a_flake }
import ./visit

live words = piece_report() else (stone_advice() else (branch_report() else tool_advice()))

pub view Hint() {
  <div class="caption">
    if visit.lens.legend(visit.sea.reef) is some((least, most)) {
      <p class="legend">
        <span>{least}</span>
        <span class="shades">
          for i, color in shade_colors key i { <i style.background-color={color}></i> }
        </span>
        <span>{most}</span>
      </p>
    }
    <p class="hint" id="hint">{@words}</p>
  </div>
}

fn piece_report() -> Text? {
  cutting = try prune.cutting
  polyps = cutting.polyps.with_noun("polyp", "polyps")
  extent = if cutting.is_whole_colony { "this is the whole colony, of" } else { "this piece has" }
  homes = match cutting.homes_lost {
    0 => "No star would lose its home."
    1 => "1 star would lose its home."
    else => "{cutting.homes_lost} stars would lose their homes."
  }

  next = if prune.awaits_tap { " Tap there again to cut it." } else { "" }
  "{cutting.colony}: {extent} {polyps}. {food_report(cutting.crumbs_passed_on)} {homes}{next}"
}

fn food_report(crumbs: Int) -> Text {
  if crumbs == 0 { return "No food would be passed on." }
  tenths = (crumbs * 10 + crumbs_a_flake / 2) / crumbs_a_flake
  "It would pass on {(tenths / 10).with_commas()}.{tenths % 10} flakes' worth of food."
}

test food_report {
  0         => "No food would be passed on."
  49        => "It would pass on 0.0 flakes' worth of food."
  1150      => "It would pass on 1.2 flakes' worth of food."
  1_999_950 => "It would pass on 2,000.0 flakes' worth of food."
}

fn stone_advice() -> Text? {
  if shifting.snag is some(snag) { return snag.refusal.reason }
  stone = visit.sea.reef.seabed.stones[try attention.stone]
  if visit.sea.reef.is_anchored(stone) { return Refusal.anchored.reason }
  "Drag the stone to bend the current. Piled up, stones lift a larva into faster water."
}

fn branch_report() -> Text? {
  branch = census.branch_of(visit.sea.reef, try hand.branch)
  colony =
    visit.colonies.first_where(it => it.foot == branch.foot) else panic("a branch has no colony")
  polyps = branch.polyps.with_noun("polyp", "polyps")
  tenant = if branch.is_a_home { " A brittle star has chosen it." } else { "" }
  "{colony.name()}: this branch has {polyps}, and a recent catch of {branch.recent_flakes.to_fixed(1)} flakes.{tenant}"
}

fn tool_advice() -> Text {
  if not hand.is_pruning { return larva_advice() }
  if visit.colonies.is_empty() {
    return "There's no coral to prune. Choose a larva to settle."
  }

  "Point at a polyp to mark it and all that grew from it, and then cut that piece away."
}

fn larva_advice() -> Text {
  if visit.sea.reef.larvae_left() == 0 {
    return "All your larvae have settled. Point at a branch to see how it's feeding."
  }

  if hand.aim is none {
    return "Pick a spot in the water to settle a larva below it, or drag a stone to bend the current."
  }

  if larva.landing is none {
    if larva.has_just_settled {
      return "Your larva has settled. Pick another spot for the next."
    }

    return Refusal.crowded.reason
  }

  "Settle a {hand.species.title.lower_ascii()} here. {hand.species.habit}"
}
