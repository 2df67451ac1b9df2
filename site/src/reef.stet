// The whole scene, and the rules that tie its parts together. The simulation and the visitor only
// ever propose a change, and the functions here decide whether it happens.
import json { Json }
import ./branches { total_of }
import ./coral { Coral, are_apart, can_link, tentacle_reach }
import ./cut_rules
import ./larder { Larder, after_sharing, after_upkeep }
import ./piece { Piece }
import ./seabed { Seabed, Stone }
import ./snow { Fate, Flake, Snow, drifts_on, none_returns }
import ./space { Across, Spot, Vector, scene_width }
import ./species { Depth, Species, crumbs_a_flake }
import ./stars { Star, best_branch, home_on, homes_stay_sound, is_best, is_one_step }

pub const ticks_a_month = 5
pub const most_colonies = 9

// A larva brings enough food for its first few buds.
const yolk = 6000

// A recent catch loses this part of itself each month, so it's about the last two years' worth.
const fading_divisor = 24

pub table Refusal | reason: Str {
  no_larvae       | "You have no larvae left."
  crowded         | "There's no room for a larva there."
  anchored        | "Coral has taken hold on that stone, so it stays."
  crushes         | "That would crush the coral."
  uproots         | "That would bring down a stone that coral lives on."
}

// A flake was to be caught, settle or leave in a place where it can't.
pub data WrongEnd { flake: Size }

pub type Reef {
  pub readonly seabed: Seabed,
  pub readonly coral: Coral = Coral(),
  pub readonly larder: Larder = Larder(),
  pub readonly snow: Snow = Snow(),
  // Each polyp's own recent catch, in crumbs. What it was given by a neighbor doesn't count.
  pub readonly recent_catch: List<Int> = [],
  pub readonly stars: List<Star> = [],
  pub readonly ticks: Size = 0,
}
  claim @larder.savings.size == @coral.polyps.size == @recent_catch.size
  claim @coral.colony_count() <= most_colonies
  // No polyp is ever inside rock, and no colony is ever left standing on nothing.
  claim is_clear(@coral, @seabed) and is_rooted(@coral, @seabed)
  // The coral has had just one meal from each flake that it caught, and nothing else but yolk.
  claim @larder.received == @snow.caught * crumbs_a_flake + @coral.colonies_ever() * yolk
  // Every bud has been paid for in full.
  claim @larder.spent_on_buds == @coral.total_price()
  // No polyp comes from the future.
  claim @coral.is_born_by(@ticks / ticks_a_month)
  // No recent catch is negative.
  claim every crumbs in @recent_catch { crumbs >= 0 }
  // A star is only ever on a polyp that exists, and its perch is on a branch that will bear it.
  claim every star in @stars { star.fits(@coral.polyps.size) }
  // allow(slow-guard): There are only ever a dozen stars.
  claim every star in @stars { star.home is not some(home) or home.is_sound(@coral) }
  // No two stars ever have the same branch for a home.
  // allow(slow-guard): There are only ever a dozen stars.
  claim every i, star in @stars {
    every j, other in @stars {
      i == j or star.home is not some(home) or not other.lives_on(home.branch)
    }
  }
  // Once coral lives on a stone, it does until it's cut, and that stone stays exactly where it is.
  claim every method except [cut] { keeps_footholds(old self, self) }
  // Only a larva takes hold of a stone, so nothing else can leave one stuck for good.
  claim every method except [settle] {
    every i, was in old @seabed.stones {
      (old self).is_anchored(was) or not @is_anchored(@seabed.stones[i])
    }
  }
  // Only a larva, a bud or a cut changes the coral, and only those and a tick change anyone's food.
  claim every method except [settle, bud, cut] { identical(@coral, old @coral) }
  claim every method except [settle, bud, cut, tick] {
    identical(@larder, old @larder) and @recent_catch == old @recent_catch
  }
  claim every method except [cut] { @larder.cut_away == old @larder.cut_away }
  // Only a move changes the seabed, and only a tick the time.
  claim every method except [shift_stone] { identical(@seabed, old @seabed) }
  claim every method except [tick] { @ticks == old @ticks }
  // No star comes or goes, changes its home or moves, except by the one method for that or a cut.
  claim every method except [add_star] { @stars.size == old @stars.size }
  claim every method except [choose_home, cut] {
    every i, was in old @stars { @stars[i].home == was.home }
  }
  claim every method except [move_stars, cut] {
    every i, was in old @stars { @stars[i].place == was.place }
  }
  // A flake that has ended never comes back, and only a tick moves one or ends it.
  claim every method { none_returns(old @snow, @snow) }
  claim every method except [add_flake, tick] { identical(@snow, old @snow) }

spec fn keeps_footholds(before: Reef, after: Reef) -> Bool {
  before.seabed.stones.size == after.seabed.stones.size and every i, was in before.seabed.stones {
    now = after.seabed.stones[i]
    if before.is_anchored(was) {
      now.center == was.center and now.radius == was.radius and after.is_anchored(now)
    }
  }
}

fn is_clear(coral: Coral, seabed: Seabed) -> Bool {
  coral.polyps.all(polyp => not seabed.is_solid(polyp.spot))
}

fn is_rooted(coral: Coral, seabed: Seabed) -> Bool {
  coral.polyps.all(polyp => polyp.parent is not none or seabed.holds(polyp.spot))
}

pub Reef is Json

pub fn Reef.new(take seabed: Seabed) -> Reef { Reef { seabed } }

pub fn Reef.month(self) -> Size { @ticks / ticks_a_month }
pub fn Reef.larvae_left(self) -> Int { most_colonies - @coral.colony_count() }

pub fn Reef.is_free(self, spot: Spot) -> Bool {
  not @seabed.is_solid(spot) and @coral.has_room_at(spot)
}

// A spot is open if it's clear of the mud and of every stone, and in no polyp's space.
spec fn Reef.is_open(self, spot: Spot) -> Bool {
  spot.y < @seabed.floor_at(spot.x)
    and (every stone in @seabed.stones { not stone.covers(spot) })
    and every polyp in @coral.polyps { are_apart(polyp.spot, spot) }
}

// Returns none if a larva can settle at `spot`.
pub fn Reef.why_not_settle(self, spot: Spot) -> Refusal? {
  if @larvae_left() == 0 { return :no_larvae }
  if not (@is_free(spot) and @seabed.holds(spot)) { return :crowded }
  none
}

// Settles a larva on whatever lies below `x`.
pub fn Reef.settle(edit self, species: Species, x: Across) {
  spec landing = old @seabed.surface_at(x)
  spec has_larvae = old @coral.colony_count() < most_colonies

  // A larva settles just when there's one left, and it lands in an open spot with rock below it.
  claim succeeds == (has_larvae and (old self).is_open(landing) and old @seabed.holds(landing))
  claim (fails Refusal.no_larvae) == not has_larvae
  claim if fails and has_larvae { fails Refusal.crowded }
  claim if fails { identical(self, old self) }

  // It founds a colony of the chosen species there, with its yolk, and takes nothing from another.
  claim if succeeds {
    larva = @coral.polyps[old @coral.polyps.size]
    @coral.polyps == old @coral.polyps + [larva]
      and larva.parent is none
      and larva.species == species
      and larva.spot == landing
      and larva.spot.x == x
      and larva.birth_month == @month()
      and @larder.savings == old @larder.savings + [yolk]
      and @recent_catch == old @recent_catch + [0]
  }

  spot = @seabed.surface_at(x)
  if @why_not_settle(spot) is some(refusal) { fail refusal }
  @coral.settle(species, spot, @month())
  @larder.add_larva(yolk)
  @recent_catch.push(0)
}

pub spec fn Reef.has_coral_on(self, stone: Stone) -> Bool {
  any i, polyp in @coral.polyps { polyp.foot == i and stone.holds(polyp.spot) }
}

pub fn Reef.is_anchored(self, stone: Stone) -> Bool {
  claim result == @has_coral_on(stone)

  @coral.polyps.any(polyp => polyp.parent is none and stone.holds(polyp.spot))
}

// Whether a loose stone would end up just under a colony's foot, and so be stuck there for good.
spec fn Reef.would_wedge(self, shifted: Seabed) -> Bool {
  any i, was in @seabed.stones { not @has_coral_on(was) and @has_coral_on(shifted.stones[i]) }
}

fn Reef.wedges_a_stone(self, shifted: Seabed) -> Bool {
  require shifted.stones.size == @seabed.stones.size
  claim result == @would_wedge(shifted)

  for i, stone in @seabed.stones {
    if @is_anchored(shifted.stones[i]) and not @is_anchored(stone) { return true }
  }

  false
}

pub fn Reef.shift_stone(edit self, stone: Size, x: Across) {
  require stone < @seabed.stones.size
  claim if fails { identical(self, old self) }
  claim identical(self, Reef { ..old self, seabed: @seabed })

  // A move is refused for the first of these three reasons that applies, and otherwise it's made.
  spec wanted = old @seabed.with_stone_at(stone, x)
  spec is_held = (old self).has_coral_on(old @seabed.stones[stone])
  spec uproots = any i, was in old @seabed.stones {
    (old self).has_coral_on(was) and wanted.stones[i].center != was.center
  }

  spec crushes = (old self).would_wedge(wanted) or any polyp in old @coral.polyps {
    any moved in wanted.stones { moved.covers(polyp.spot) }
  }

  claim (fails Refusal.anchored) == is_held
  claim (fails Refusal.uproots) == (not is_held and uproots)
  claim (fails Refusal.crushes) == (not is_held and not uproots and crushes)
  claim succeeds == not (is_held or uproots or crushes)
  claim if succeeds { identical(@seabed, wanted) }

  if @is_anchored(@seabed.stones[stone]) { fail Refusal.anchored }
  shifted = @seabed.with_stone_at(stone, x)
  for i, other in @seabed.stones {
    if shifted.stones[i].center != other.center and @is_anchored(other) { fail Refusal.uproots }
  }

  if not is_clear(@coral, shifted) or @wedges_a_stone(shifted) { fail Refusal.crushes }

  // Each stone that held a colony up still does, so none is left standing on nothing.
  prove every polyp in @coral.polyps {
    polyp.parent is not none or every i, was in @seabed.stones {
      not was.holds(polyp.spot) or shifted.stones[i].holds(polyp.spot)
    }
  }

  @seabed = shifted
}

pub fn Reef.can_afford_bud(self, parent: Size) -> Bool {
  require parent < @coral.polyps.size

  polyp = @coral.polyps[parent]
  depth = Depth.of(polyp.depth + 1) else return false
  @larder.savings[parent] >= polyp.species.price_at(depth)
}

// Returns whether the polyp budded.
pub fn Reef.bud(edit self, parent: Size, spot: Spot) -> Bool {
  require parent < @coral.polyps.size
  spec mother = old @coral.polyps[parent]

  // A polyp buds just when it has saved enough, and the spot is free and within its reach.
  spec has_saved = Depth.of(mother.depth + 1) is some(depth)
    and old @larder.savings[parent] >= mother.species.price_at(depth)
  claim result == (has_saved and (old self).is_open(spot) and can_link(mother.spot, spot))

  // The parent pays in full, the bud starts with nothing, and no other polyp gains or loses.
  claim if result {
    bud = @coral.polyps[old @coral.polyps.size]
    @coral.polyps == old @coral.polyps + [bud]
      and bud.spot == spot
      and bud.parent == parent
      and bud.birth_month == @month()
      and @larder.savings
        == (old @larder.savings).with_item_at(parent, old @larder.savings[parent] - bud.price())
          + [0]
      and @recent_catch == old @recent_catch + [0]
  } else {
    identical(self, old self)
  }

  // The bud carries on its parent's branch just when that ended at the parent.
  spec is_fork = any polyp in old @coral.polyps {
    polyp.parent == parent and polyp.branch == mother.branch
  }

  claim if result {
    @coral.polyps[old @coral.polyps.size].branch
      == if is_fork { old @coral.polyps.size } else { mother.branch }
  }

  if not @can_afford_bud(parent) { return false }
  polyp = @coral.polyps[parent]
  if not can_link(polyp.spot, spot) or not @is_free(spot) { return false }
  price = polyp.species.price_at(polyp.depth + 1)
  @coral.bud(parent, spot, @month())
  @larder.add_bud(parent, price)
  @recent_catch.push(0)
  true
}

// Cuts away a polyp, and everything that grew from it.
pub fn Reef.cut(edit self, root: Size) {
  require root < @coral.polyps.size
  claim cut_rules.takes_just_the_piece(old self, self, root)
  claim cut_rules.passes_on_savings(old @larder, @larder, old @coral.polyps, root)
  claim cut_rules.drops_its_stars(old self, self, root)
  claim cut_rules.spares_sound_homes(old self, self, root)

  piece = Piece(@coral.polyps, root)
  @stars = @stars.map(star => star.after_cut(@coral, piece, @seabed))
  @recent_catch = piece.rest_of(@recent_catch)
  @larder.cut(@coral, piece)
  @coral.cut(piece)
  proof homes_stay_sound(old @stars, @stars, old @coral, @coral, piece)
}

pub fn Reef.add_flake(edit self, position: Vector) {
  claim identical(self, Reef { ..old self, snow: @snow })
  claim @snow.fallen == old @snow.fallen + 1
  claim identical(
    @snow.drifting,
    old @snow.drifting + [Flake { number: old @snow.fallen, position }],
  )

  @snow.add_flake(position)
}

// A flake leaves just when it's past a side, and otherwise settles just when it has met rock or
// mud. In open water it drifts, unless it's caught by a polyp that can reach it.
pub spec fn Reef.is_lawful(self, position: Vector, fate: Fate) -> Bool {
  is_inside = 0.0 <= position.x <= F64(scene_width)
  is_grounded = @seabed.is_solid(position.spot())
  match fate {
    :leaves => not is_inside
    :settles => is_inside and is_grounded
    :drifts(_) => is_inside and not is_grounded
    :caught(polyp) => is_inside
      and not is_grounded
      and polyp < @coral.polyps.size
      and (@coral.polyps[polyp].spot.vector() - position).length() <= tentacle_reach
  }
}

pub fn Reef.can_catch(self, polyp: Size, position: Vector) -> Bool {
  mouth = @coral.polyps.get(polyp)?.spot else return false
  (mouth.vector() - position).length() <= tentacle_reach
}

fn Reef.can_end(self, position: Vector, fate: Fate) -> Bool {
  if not (0.0 <= position.x <= F64(scene_width)) { return fate is :leaves }
  if @seabed.is_solid(position.spot()) { return fate is :settles }
  fate is :caught(polyp) and @can_catch(polyp, position)
}

// Moves time on by a tick, in which each drifting flake meets the fate at its place in `fates`.
pub fn Reef.tick(edit self, fates: [Fate]) {
  require fates.size == @snow.drifting.size

  // Nearly every flake drifts, so callers prove that those may, which takes no time as it runs.
  proved require every i, flake in @snow.drifting {
    fates[i] is not :drifts(_) or @is_lawful(flake.position, fates[i])
  }

  claim succeeds
    == every i, flake in old @snow.drifting { (old self).is_lawful(flake.position, fates[i]) }
  claim if fails { identical(self, old self) } else { @ticks == old @ticks + 1 }
  claim identical(@coral, old @coral) and identical(@stars, old @stars)

  // Each flake meets its own fate, and is counted under it.
  claim if succeeds {
    drifts_on(old @snow.drifting, @snow.drifting, fates)
      and @snow.caught == old @snow.caught + fates.count(fate => fate is :caught(_))
      and @snow.settled == old @snow.settled + fates.count(fate => fate is :settles)
      and @snow.departed == old @snow.departed + fates.count(fate => fate is :leaves)
  }

  // A flake feeds the polyp that caught it and no other. As a month ends, food is then shared link
  // by link, and each polyp lives on a part of what it has.
  claim if succeeds {
    fed = after_meals(old @larder.savings, fates)
    @larder.savings
      == if @ticks % ticks_a_month == 0 {
        after_upkeep(after_sharing(fed, @coral, fed.size))
      } else {
        fed
      }
  }

  // A recent catch grows by the polyp's own catches alone, and fades as a month ends.
  claim if succeeds {
    caught = after_meals(old @recent_catch, fates)
    @recent_catch == if @ticks % ticks_a_month == 0 { after_fading(caught) } else { caught }
  }

  for i, flake in @snow.drifting {
    if fates[i] is not :drifts(_) and not @can_end(flake.position, fates[i]) {
      fail WrongEnd { flake: flake.number }
    }
  }

  for at, fate in fates {
    invariant is_fed(old @larder.savings, @larder.savings, fates[..at])
    invariant is_fed(old @recent_catch, @recent_catch, fates[..at])

    if fate is :caught(polyp) {
      @larder.feed(polyp, crumbs_a_flake)
      @recent_catch[polyp] += crumbs_a_flake
    }
  }

  @snow.advance(fates)
  @ticks += 1
  if @ticks % ticks_a_month == 0 {
    @larder.share(@coral)
    @larder.pay_upkeep()
    for edit crumbs in @recent_catch { crumbs -= crumbs.ceil_div(fading_divisor) }
  }
}

spec fn after_meals(crumbs: [Int], fates: [Fate]) -> [Int] {
  claim is_fed(crumbs, result, fates)

  range_list(0, crumbs.size).map(
    i => crumbs[i] + crumbs_a_flake * fates.count(fate => fate is :caught(polyp) and polyp == i)
  )
}

// What fades is rounded up, so that an old catch comes to nothing in the end.
spec fn after_fading(recent: [Int]) -> [Int] {
  recent.map(crumbs => (crumbs * (fading_divisor - 1)).floor_div(fading_divisor))
}

spec fn is_fed(before: [Int], after: [Int], fates: [Fate]) -> Bool {
  before.size == after.size and every i, saved in after {
    saved == before[i] + crumbs_a_flake * fates.count(fate => fate is :caught(polyp) and polyp == i)
  }
}

// A new star crawls in from one side of the scene.
pub fn Reef.add_star(edit self, from_west: Bool) {
  claim {
    newcomer = @stars[old @stars.size]
    @stars == old @stars + [newcomer]
      and newcomer.home is none
      and newcomer.place == :on_seabed(if from_west { 0 } else { scene_width }, none)
  }

  @stars.push(Star {
    place: :on_seabed(if from_west { 0 } else { scene_width }, none),
    roams_east: from_west,
  })
}

pub fn Reef.move_stars(edit self) {
  claim every i, was in old @stars { is_one_step(@coral, was.place, @stars[i].place) }

  for edit star in @stars { star.crawl(@coral, @seabed) }
}

// This is the only way that a star gets a home, or changes it.
pub fn Reef.choose_home(edit self, star: Size) {
  require star < @stars.size
  claim is_best(@stars[star].home?.branch, @coral, @recent_catch, old @stars, star)
  claim identical(self, Reef { ..old self, stars: @stars })
  claim @stars
    == (old @stars).with_item_at(star, Star { ..old @stars[star], home: @stars[star].home })

  // A star that looks about from its perch is never left homeless, or worse fed, for having looked.
  claim if old @stars[star].is_at_home() and old @stars[star].home is some(was) {
    count = @coral.polyps.size
    @stars[star].home is some(now)
      and total_of(@coral, @recent_catch, now.branch, count)
        >= total_of(@coral, @recent_catch, was.branch, count)
  }

  branch = best_branch(@coral, @recent_catch, @stars, star)
  @stars[star].home = branch.map(it => home_on(@coral, it))
}
