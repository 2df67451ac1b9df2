// What a cut has to do. Only claims use this file, and it's kept apart from the code that it
// judges.
//
// `Reef.cut` claims the four rules that come first. Below them is what follows from those, which is
// proved from the rules alone. `root` is the polyp that's cut, and `before` still has its piece.
import ./coral { Polyp, is_rest_of }
import ./larder { Larder }
import ./piece { grew_from }
import ./reef { Reef }
import ./stars { shortest_home }

// Rule 1. Just the piece goes, and is counted as cut away. Every other polyp keeps its spot,
// parent, branch and recent catch.
pub spec fn takes_just_the_piece(before: Reef, after: Reef, root: Int) -> Bool {
  were = before.coral.polyps
  rest = rest_after(were, root)
  is_rest_of(were, after.coral.polyps, rest)
    and after.recent_catch == rest.map(polyp => before.recent_catch[polyp])
    and after.coral.cut_away.polyps == before.coral.cut_away.polyps + were.size - rest.size
}

// Rule 2. The piece's savings are split equally, in whole crumbs, among those of its colony that
// are left within 5 cm. Whatever isn't passed on is counted as cut away, and no other account
// changes.
pub spec fn passes_on_savings(before: Larder, after: Larder, were: [Polyp], root: Int) -> Bool {
  require 0 <= root < were.size == before.savings.size

  had = before.savings
  after.savings == rest_after(were, root).map(
    polyp => had[polyp] + if is_around(were, polyp, root) { share_of(were, had, root) } else { 0 }
  )
    and after.cut_away
      == before.cut_away + saved_by(were, had, root) - passed_on_by(were, had, root)
    and after.received == before.received
    and after.spent_on_buds == before.spent_on_buds
    and after.spent_on_living == before.spent_on_living
}

// Rule 3. A star on the piece drops straight down to the first stone or mud, and no other moves.
pub spec fn drops_its_stars(before: Reef, after: Reef, root: Int) -> Bool {
  were = before.coral.polyps
  after.stars.size == before.stars.size and every i, was in before.stars {
    star = after.stars[i]
    match was.place {
      :on_seabed(_, _) => star.place == was.place
      :on_polyp(polyp) if grew_from(were, polyp, root) => star.place is :on_seabed(x, _)
        and x == were[polyp].spot.x
        and after.seabed.is_fall(were[polyp].spot, star.spot(after.coral, after.seabed))
      :on_polyp(polyp) => star.place is :on_polyp(now) and rest_after(were, root)[now] == polyp
    }
  }
}

// Rule 4. A star keeps its home and its perch, unless the perch goes or the branch is left too
// short.
pub spec fn spares_sound_homes(before: Reef, after: Reef, root: Int) -> Bool {
  were = before.coral.polyps
  rest = rest_after(were, root)
  every i, was in before.stars {
    if was.home is some(home)
        and not grew_from(were, home.perch, root)
        and rest.count(polyp => were[polyp].branch == home.branch) >= shortest_home {
      after.stars[i].home is some(now)
        and rest[now.branch] == home.branch
        and rest[now.perch] == home.perch
    } else {
      after.stars[i].home is none
    }
  }
}

// It follows from rule 1 that cutting a foot gives back a larva, and that a stone is then held just
// if a foot that's left holds it.
pub proof fn frees_a_larva_and_its_stone(before: Reef, after: Reef, root: Int) {
  require 0 <= root < before.coral.polyps.size and takes_just_the_piece(before, after, root)

  spec were = before.coral.polyps
  claim after.larvae_left() == before.larvae_left() + Int(were[root].parent is none)
  claim every stone in after.seabed.stones {
    after.has_coral_on(stone) == any i, polyp in were {
      i != root and polyp.parent is none and stone.holds(polyp.spot)
    }
  }

  (all, rest) = (range_list(0, were.size), rest_after(were, root))
  prove after.coral.colony_count() == rest.count(i => were[i].parent is none)
  prove rest.count(i => were[i].parent is none)
    == all.count(i => not grew_from(were, i, root) and were[i].parent is none)
  count_differs_at(
    all,
    root,
    i => not grew_from(were, i, root) and were[i].parent is none,
    i => were[i].parent is none,
  )
  prove every i, polyp in were { i == root or polyp.parent is not none or rest.has(i) }
  prove every i in rest { i != root }
}

// It follows from rule 2 that a cut robs no polyp, and makes no food and loses none.
pub proof fn keeps_all_food(before: Larder, after: Larder, were: [Polyp], root: Int) {
  require 0 <= root < were.size == before.savings.size
  require passes_on_savings(before, after, were, root)

  // No polyp that's left is the poorer, and no food crosses to another colony.
  spec had = before.savings
  spec rest = rest_after(were, root)
  claim every i, polyp in rest { after.savings[i] >= had[polyp] }
  claim every i, polyp in rest {
    were[polyp].foot == were[root].foot or after.savings[i] == had[polyp]
  }

  // The rest gain the figure that census.stet gives, and with what's cut away, that comes to just
  // what the piece had saved.
  spec gained = after.savings.sum() - rest.sum(polyp => had[polyp])
  spec cut_away = after.cut_away - before.cut_away
  claim gained == passed_on_by(were, had, root)
  claim cut_away >= 0 and gained + cut_away == saved_by(were, had, root)
  claim after.savings.sum() + cut_away == had.sum()
}

// It follows from rules 1 and 3 that no star is left higher than it was, or put inside stone or
// mud.
pub proof fn raises_and_buries_no_star(before: Reef, after: Reef, root: Int) {
  require takes_just_the_piece(before, after, root) and drops_its_stars(before, after, root)
  require identical(after.seabed, before.seabed)

  claim every i, was in before.stars {
    from = was.spot(before.coral, before.seabed)
    to = after.stars[i].spot(after.coral, after.seabed)
    to.y >= from.y and (to == from or not after.seabed.is_solid(to))
  }
}

// The places that the polyps which stay had before the cut.
pub spec fn rest_after(polyps: [Polyp], root: Int) -> [Int] {
  range_list(0, polyps.size).filter(polyp => not grew_from(polyps, polyp, root))
}

// Whether a polyp is of the same colony as a cut's root, and no more than 5 cm from it.
pub spec fn is_around(polyps: [Polyp], polyp: Int, root: Int) -> Bool {
  require 0 <= polyp < polyps.size and 0 <= root < polyps.size

  (here, cut) = (polyps[polyp].spot, polyps[root].spot)
  polyps[polyp].foot == polyps[root].foot
    and (here.x - cut.x) * (here.x - cut.x) + (here.y - cut.y) * (here.y - cut.y) <= 50 * 50
}

pub spec fn heirs_of(polyps: [Polyp], root: Int) -> Int {
  require 0 <= root < polyps.size

  range_list(0, polyps.size)
    .filter(polyp => not grew_from(polyps, polyp, root))
    .count(polyp => is_around(polyps, polyp, root))
}

pub spec fn saved_by(polyps: [Polyp], savings: [Int], root: Int) -> Int {
  opaque

  require 0 <= root < polyps.size == savings.size

  range_list(0, polyps.size).filter(i => grew_from(polyps, i, root)).sum(i => savings[i])
}

pub spec fn share_of(polyps: [Polyp], savings: [Int], root: Int) -> Int {
  opaque

  require 0 <= root < polyps.size == savings.size

  heirs = heirs_of(polyps, root)
  if heirs == 0 { 0 } else { saved_by(polyps, savings, root) / heirs }
}

pub spec fn passed_on_by(polyps: [Polyp], savings: [Int], root: Int) -> Int {
  opaque

  require 0 <= root < polyps.size == savings.size

  heirs_of(polyps, root) * share_of(polyps, savings, root)
}
