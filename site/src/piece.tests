import json
import random
import ./census
import ./coral { seed_of }
import ./opening
import ./reef { Reef }
import ./sea { Sea, ticks_a_year }
import ./seabed { Seabed }
import ./space { Spot, scene_height }
import ./species { Species }
import ./stars { Star }

// A slow model of a cut, which follows README.md's rules. It knows each polyp by its spot, which
// never changes, and knows nothing of places in a list.
data PlainPolyp {
  spot: Spot,
  parent: Spot?,
  foot: Spot,
  branch: Spot,
  colony: Text,
  seed: Size,
  birth_month: Size,
  savings: Int,
  recent_catch: Int,
}

type PlainPlace = on_seabed(Spot) | on_polyp(Spot)
data PlainStar { place: PlainPlace, branch: Spot?, perch: Spot? }
data PlainReef { polyps: List<PlainPolyp>, stars: List<PlainStar>, polyps_cut: Int, food_cut: Int }

fn plain(reef: Reef) -> PlainReef {
  (polyps, colonies) = (reef.coral.polyps, census.colonies_of(reef))
  PlainReef {
    polyps: List.filled_by(polyps.size, i => PlainPolyp {
      spot: polyps[i].spot,
      parent: polyps[i].parent.map(parent => polyps[parent].spot),
      foot: polyps[polyps[i].foot].spot,
      branch: polyps[polyps[i].branch].spot,
      colony: colonies.first_where(it => it.foot == polyps[i].foot)?.name() else "none",
      seed: seed_of(polyps, polyps[i].branch),
      birth_month: polyps[i].birth_month,
      savings: reef.larder.savings[i],
      recent_catch: reef.recent_catch[i],
    }),
    stars: reef.stars.map(star => plain_star(star, reef)),
    polyps_cut: reef.coral.cut_away.polyps,
    food_cut: reef.larder.cut_away,
  }
}

fn plain_star(star: Star, reef: Reef) -> PlainStar {
  polyps = reef.coral.polyps
  PlainStar {
    place: match star.place {
      :on_seabed(_, _) => :on_seabed(star.spot(reef.coral, reef.seabed))
      :on_polyp(polyp) => :on_polyp(polyps[polyp].spot)
    },
    branch: star.home.map(home => polyps[home.branch].spot),
    perch: star.home.map(home => polyps[home.perch].spot),
  }
}

fn first_ground_below(seabed: Seabed, spot: Spot) -> Spot {
  for y in spot.y..=scene_height {
    if seabed.is_solid(Spot { ..spot, y }) { return Spot { ..spot, y: y - 1 } }
  }

  panic("there's no mud")
}

fn PlainReef.cut(edit self, at: Spot, seabed: Seabed) {
  var gone = Set<Spot>(), falling: List<Spot> = [at]
  while falling.pop() is some(spot) {
    gone.add(spot)
    falling.append(@polyps.filter(polyp => polyp.parent == spot).map(polyp => polyp.spot))
  }

  foot = @polyps.first_where(polyp => polyp.spot == at)?.foot
  saved = @polyps.filter(polyp => gone.has(polyp.spot)).sum(polyp => polyp.savings)
  @polyps_cut += gone.size
  @food_cut += saved
  @polyps.retain(polyp => not gone.has(polyp.spot))
  around = @polyps
    .filter(polyp => polyp.foot == foot and (polyp.spot.vector() - at.vector()).length() <= 50.0)
    .map(polyp => polyp.spot)
  for edit polyp in @polyps {
    if around.has(polyp.spot) {
      polyp.savings += saved / around.size
      @food_cut -= saved / around.size
    }
  }

  for edit star in @stars {
    if star.place is :on_polyp(spot) and gone.has(spot) {
      star.place = :on_seabed(first_ground_below(seabed, spot))
    }

    perch = star.perch else continue
    if gone.has(perch) or @polyps.count(polyp => polyp.branch == star.branch) < 6 {
      (star.branch, star.perch) = (none, none)
    }
  }
}

fn agrees_with_model(before: Reef, root: Size, after: Reef) -> Bool {
  var model = plain(before)
  model.cut(before.coral.polyps[root].spot, before.seabed)
  piece = Piece(before.coral.polyps, root)
  gained = model.polyps.sum(polyp => polyp.savings) - piece.rest_of(before.larder.savings).sum()
  plain(after) == model
    and after.snow == before.snow
    and after.seabed == before.seabed
    and census.cutting_of(before, piece).crumbs_passed_on == gained
}

test "each cut that a first visit could make does what the slow model does" {
  set_time_limit(120s)
  first = opening.first_sea().reef
  for root in 0..first.coral.polyps.size {
    var reef = copy first
    reef.cut(root)
    expect agrees_with_model(first, root, reef)
  }
}

// Half of the cuts are near a star's perch, and every tenth takes a whole colony.
fn pick_cut(reef: Reef, cuts_made: Int, edit rng: random.Rng) -> Size {
  polyps = reef.coral.polyps
  anywhere = rng.below(polyps.size)
  if cuts_made % 10 == 0 { return polyps[anywhere].foot }
  home = reef.stars.get(rng.below(2 * reef.stars.size + 1))?.home else return anywhere
  branch = List.filled_by(polyps.size, i => i).filter(i => polyps[i].branch == home.branch)
  branch[rng.below(branch.size)]
}

test "a reef that's gardened for 150 years keeps to the model, and saves as small as any other" {
  set_time_limit(300s)
  var sea = opening.first_sea(), rng = random.new(each(1, 2)), cuts_made = 0
  var names = Set.of(census.colonies_of(sea.reef).map(colony => colony.name()))
  for _ in 0..150 {
    while sea.reef.coral.colony_count() < 4 {
      _ = sea.settle(Species.all[rng.below(3)], rng.below(2801)) catch _ { continue }
      name = census.colonies_of(sea.reef).last()?.name() else panic("no larva has settled")
      expect not names.has(name)
      names.add(name)
    }

    // It's cut back to about the size that it started at.
    sea.advance(ticks_a_year)
    while sea.reef.coral.polyps.size > 600 {
      (before, root) = (copy sea.reef, pick_cut(sea.reef, cuts_made, edit rng))
      sea.cut(root)
      cuts_made += 1
      expect agrees_with_model(before, root, sea.reef)
      sea.advance(3)
    }
  }

  reef = sea.reef
  expect names.size > 8 and reef.coral.cut_away.polyps > 3 * reef.coral.polyps.size > 600
  expect json.try_decode<Reef>(json.encode(reef)) == reef

  // The larger reef's numbers are a digit longer here and there.
  expect bytes_a_polyp(reef) < bytes_a_polyp(opening.first_sea().reef) * 1.05
}

fn bytes_a_polyp(reef: Reef) -> F64 {
  bytes = json.encode(reef).size - json.encode(reef.snow).size - json.encode(Reef(reef.seabed)).size
  F64(bytes) / F64(reef.coral.polyps.size)
}

test "two colonies that have grown into each other keep to the model, wherever they're cut" {
  set_time_limit(120s)
  var sea = opening.bare_sea(3)
  sea.settle(:fan, 1150)
  sea.settle(:thicket, 1180)
  sea.advance(12 * ticks_a_year)
  polyps = sea.reef.coral.polyps
  var near_a_stranger = 0
  for root, polyp in polyps {
    var reef = copy sea.reef
    reef.cut(root)
    expect agrees_with_model(sea.reef, root, reef)
    if polyps.any(it => it.foot != polyp.foot and it.spot.distance_squared(polyp.spot) < 50 * 50) {
      near_a_stranger += 1
    }
  }

  expect near_a_stranger > 20
}

test "the star of a fan that's cut back to its foot can reach no branch, and roams" {
  var sea = opening.first_sea()
  root = sea.reef.coral.polyps.find_where(polyp => polyp.spot == Spot { x: 639, y: 1245 })
  sea.cut(root else panic("the fan has no stem"))
  sea.advance(10)
  expect sea.reef.stars[0].home is none
  expect sea.reef.stars[0].place is :on_seabed(x, _) and (x - 692).abs() == 60
}

// Returns a whip with a star on its way up, beside a heap of stones that may well overhang it.
fn whip_by_a_heap(seed: Int) -> Reef {
  var sea = opening.bare_sea(seed), rng = random.new(seed)
  sea.settle(:whip, 2500) catch _ { panic("the larva was refused") }
  while sea.reef.coral.polyps.count(polyp => polyp.branch == 0) < 6 { sea.advance(1) }

  var reef = sea.reef
  for stone in [5, 1, 0, 3, 2] {
    _ = reef.shift_stone(stone, rng.between(2625, 2665)) catch _ {}
  }

  reef.add_star(rng.chance(0.5))
  while reef.stars[0].place is :on_seabed(_, _) {
    reef.choose_home(0)
    reef.move_stars()
  }

  for _ in 0..rng.below(6) { reef.move_stars() }

  reef
}

fn has_stone_above(seabed: Seabed, spot: Spot) -> Bool {
  any y in 0..spot.y { seabed.is_solid(Spot { ..spot, y }) }
}

test "among stones, a star that's cut loose only drops, and leaves an overhang only by crawling" {
  set_time_limit(120s)
  var sheltered_steps = 0
  for seed in 0..20 {
    before = whip_by_a_heap(seed)
    seabed = before.seabed
    for root in 0..before.coral.polyps.size {
      var reef = copy before
      reef.cut(root)
      var spot = reef.stars[0].spot(reef.coral, seabed)
      expect spot.y >= before.stars[0].spot(before.coral, seabed).y
      expect agrees_with_model(before, root, reef)

      // If it has only lost its home, it climbs down. Then it roams, one way or the other.
      for _ in 0..30 {
        reef.move_stars()
        next = reef.stars[0].spot(reef.coral, seabed)
        expect not seabed.is_solid(next)
        if reef.stars[0].place is :on_seabed(_, _) and has_stone_above(seabed, spot) {
          ahead = Spot { x: next.x, y: min(spot.y, seabed.floor_at(next.x) - 1) }
          expect seabed.holds(next) and (next.y >= ahead.y - 1 or seabed.is_solid(ahead))
          sheltered_steps += 1
        }

        spot = next
      }
    }
  }

  expect sheltered_steps > 100
}
