import ./branches
import ./seabed { Radius, Seabed }
import ./space { Vector }
import ./stars { best_branch }

fn bare_sea(tide: Tide) -> Sea { Sea(Reef(Seabed.flat(1400)), tide, 7) }

fn size_of(sea: Sea, foot: Size) -> Int { sea.reef.coral.polyps.count(polyp => polyp.foot == foot) }

test "with no coral, snow falls, settles and leaves, and none is caught" {
  var sea = bare_sea(:eastward)
  sea.advance(10 * ticks_a_year)
  snow = sea.reef.snow
  expect snow.caught == 0 and snow.settled > 1000 and snow.departed > 1000
  expect 1200 < snow.drifting.size < 2200
}

test "the snow goes the way that the current is set" {
  tide = each(Tide.westward, Tide.eastward)
  var sea = bare_sea(tide)
  sea.advance(ticks_a_year)
  expect sea.reef.snow.drifting.all(flake => (flake.velocity.x > 0.0) == (tide == :eastward))
}

test "a colony outgrows its yolk by catching snow" {
  var sea = bare_sea(:turning)
  sea.settle(:fan, 1400)
  sea.advance(15 * ticks_a_year)
  expect sea.reef.snow.caught > 100 and size_of(sea, 0) > 50
}

test "brittle stars come only once the coral is large, and then make it their home" {
  var sea = bare_sea(:turning)
  sea.settle(:fan, 1400)
  sea.advance(6 * ticks_a_year)
  expect sea.reef.stars.is_empty()
  sea.advance(34 * ticks_a_year)
  expect sea.reef.stars.any(star => star.is_at_home())
}

test "a fan grows into a steady current" {
  (tide, upstream) = each((Tide.eastward, -1), (Tide.westward, 1))
  var sea = bare_sea(tide)
  sea.settle(:fan, 1400)
  sea.advance(30 * ticks_a_year)
  expect sea.reef.coral.polyps.sum(polyp => (polyp.spot.x - 1400) * upstream) > 20 * size_of(sea, 0)
}

test "a colony in the lee of a grown fan goes hungry" {
  var open = bare_sea(:eastward), shaded = bare_sea(:eastward)
  shaded.settle(:fan, 1200)
  shaded.advance(30 * ticks_a_year)
  foot = shaded.reef.coral.polyps.size
  shaded.settle(:thicket, 1700)
  shaded.advance(15 * ticks_a_year)
  open.settle(:thicket, 1700)
  open.advance(15 * ticks_a_year)
  expect size_of(shaded, foot) * 2 < size_of(open, 0)
}

test "a larva grows even at the very edge of the scene" {
  var sea = bare_sea(:turning)
  sea.settle(each(Species.all), each(0, 30, 2800))
  sea.advance(10 * ticks_a_year)
  expect size_of(sea, 0) > 10
}

test "no flake ends twice, and each ends where it should" {
  var sea = bare_sea(:turning), ended = Set<Size>()
  sea.settle(:fan, 1400)
  for tick in 0..15 * ticks_a_year {
    sea.advance(1)
    for ending in sea.endings.filter(it => it.tick == tick) {
      expect not ended.has(ending.flake.number)
      ended.add(ending.flake.number)
      position = ending.flake.position
      expect match ending.fate {
        :caught(polyp) => (sea.reef.coral.polyps[polyp].spot.vector() - position).length() <= 12.0
        :settles => position.y >= 1399.5
        :leaves => position.x < 0.0 or position.x > 2800.0
        :drifts(_) => false
      }
    }
  }

  expect ended.size == sea.reef.snow.fallen - sea.reef.snow.drifting.size
}

test "a larva on a pile of stones outgrows one that's tucked in behind them" {
  var seabed = Seabed.flat(1400)
  for _ in 0..3 { seabed.drop_stone(100, 1400) }

  var sea = Sea(Reef(seabed), :eastward, 7)
  sea.settle(:fan, 1400)
  sea.settle(:fan, 1600)
  sea.advance(10 * ticks_a_year)
  expect size_of(sea, 0) > 3 * size_of(sea, 1)
}

test "moving a stone bends the sea's current at once" {
  var seabed = Seabed.flat(1400)
  seabed.drop_stone(120, 400)
  var sea = Sea(Reef(seabed), :eastward, 7)
  above = Vector { x: 2000.0, y: 1190.0 }
  expect sea.current.velocity_at(above).x < 1.1
  sea.shift_stone(0, 2000)
  expect sea.current.velocity_at(above).x > 1.4
}

test "a brittle star moves house once another branch is feeding better" {
  var sea = bare_sea(:eastward)
  sea.settle(:fan, 1400)
  sea.advance(30 * ticks_a_year)
  before = sea.reef.stars[0].home else panic("the star has no home")
  sea.tide = :westward
  for _ in 0..12 * ticks_a_year {
    if sea.reef.stars[0].lives_on(before.branch) { sea.advance(1) }
  }

  after = sea.reef.stars[0].home else panic("the star has no home")
  catches = branches.totals_by_branch(sea.reef.coral, sea.reef.recent_catch)
  expect catches[after.branch] > catches[before.branch]
}

test "a fan slows the water that passes through it as it grows" {
  var sea = bare_sea(:eastward)
  sea.settle(:fan, 1400)
  sea.advance(30 * ticks_a_year)
  expect sea.current.velocity_at(Vector { x: 1350.0, y: 1250.0 }).x < 0.9

  // The current isn't saved, so a sea that's made from a saved reef has to work that out again.
  reloaded = Sea(sea.reef, :eastward, 7)
  expect reloaded.current.velocity_at(Vector { x: 1350.0, y: 1250.0 }).x < 0.9
}

fn crowded_sea() -> Sea {
  var sea = bare_sea(:turning)
  for x in [300, 1000, 1700, 2400] { sea.settle(:fan, x) }

  sea.advance(30 * ticks_a_year)
  sea
}

test "a housed star looks again every six years, and one with no home takes the first it can" {
  set_time_limit(120s)
  var sea = crowded_sea(), last_moved = Map<Int, Int>(), months_passed_over = Map<Int, Int>()
  var second_moves = 0
  for _ in 0..40 * 12 {
    before = copy sea.reef.stars
    sea.advance(ticks_a_month)
    reef = sea.reef
    for i, star in reef.stars {
      best = best_branch(reef.coral, reef.recent_catch, reef.stars, i)
      expect star.home is not none or best is none

      // It never sits on its perch for six years while another branch would suit it better.
      edit waited = months_passed_over.get_or_insert(i, 0)
      waited = if star.is_at_home() and star.home?.branch != best { waited + 1 } else { 0 }
      expect waited < 72

      // Nor does it move house any more often than that.
      if before.get(i)?.home is some(was) and not star.lives_on(was.branch) {
        if last_moved.get(i) is some(month) {
          expect (reef.month() - month) % 72 == 0
          second_moves += 1
        }

        last_moved[i] = reef.month()
      }
    }
  }

  expect sea.reef.stars.size >= 8 and second_moves >= 5
}

test "a larva that settles late in a large reef still grows" {
  set_time_limit(120s)
  var sea = crowded_sea()
  sea.advance(30 * ticks_a_year)
  foot = sea.reef.coral.polyps.size
  sea.settle(:whip, 2790)
  sea.advance(5 * ticks_a_year)
  expect foot > 2000 and size_of(sea, foot) > 5
}

test "a star that comes in too far from any coral takes a home as soon as one is in reach" {
  var grown = bare_sea(:turning)
  grown.settle(:fan, 2400)
  grown.advance(6 * ticks_a_year)
  var reef = grown.reef
  reef.add_star(true)

  // It crawls 30 mm a month, and has 1,400 to go before the fan is within a meter.
  var sea = Sea(reef, :turning, 7)
  sea.advance(46 * ticks_a_month)
  expect sea.reef.stars[0].home is none
  sea.advance(ticks_a_month)
  expect sea.reef.stars[0].home is not none
}

// Whether all of the first year's flakes end. No rule says how soon, so this waits a century.
fn first_flakes_end(seed: Int, pile: [(Radius, Across)], tide: Tide) -> Bool {
  var seabed = Seabed.rolling(seed)
  for (radius, x) in pile { seabed.drop_stone(radius, x) }

  var sea = Sea(Reef(seabed), tide, seed)
  sea.advance(ticks_a_year)
  fallen = sea.reef.snow.fallen
  for _ in 0..100 {
    sea.advance(ticks_a_year)
    if sea.reef.snow.drifting.all(flake => flake.number >= fallen) { return fallen > 0 }
  }

  false
}

type Middle = Int where 1000 <= it <= 1800

test "no flake drifts for ever, however the stones are piled" (
  seed: u16,
  pile: [(Radius, Middle); 6],
  tide: Tide,
) {
  set_time_limit(120s)
  expect first_flakes_end(seed, pile.map(((radius, x)) => (radius, Across(x))), tide)
}

// The tide carries one of these up and down the pile for over 20 years.
test "flakes end even beside a pile that nearly dams the scene" {
  pile: List<(Radius, Across)> = [
    (130, 1534), (137, 1501), (137, 1557), (137, 1526), (129, 1553), (137, 1557),
  ]
  expect first_flakes_end(12, pile, :turning)
}

test "a piece that's been cut catches nothing and slows no water, from that moment" {
  var sea = bare_sea(:eastward)
  sea.settle(:fan, 1400)
  sea.advance(30 * ticks_a_year)
  expect sea.current.velocity_at(Vector { x: 1350.0, y: 1250.0 }).x < 0.9
  caught = sea.reef.snow.caught
  sea.cut(0)
  expect sea.current.velocity_at(Vector { x: 1350.0, y: 1250.0 }).x > 0.99
  sea.advance(ticks_a_year)
  expect sea.reef.snow.caught == caught
}

test "after a cut, each catch that's still on show is at the polyp that made it" {
  var sea = crowded_sea()
  sea.cut(0)
  var catches = 0
  for ending in sea.endings {
    :caught(polyp) = ending.fate else continue
    expect sea.reef.can_catch(polyp, ending.flake.position)
    catches += 1
  }

  expect catches > 10
}

test "coral grows back into the gap that a cut leaves" {
  var sea = bare_sea(:turning)
  sea.settle(each(Species.all), 1400)
  sea.advance(20 * ticks_a_year)
  were = sea.reef.coral.polyps.map(polyp => polyp.spot)
  sea.cut(3)
  stump = sea.reef.coral.polyps.size
  sea.advance(30 * ticks_a_year)
  regrown = sea.reef.coral.polyps[stump..]
  expect regrown.count(polyp => were.any(was => was.distance_squared(polyp.spot) < 14 * 14)) > 10
}
