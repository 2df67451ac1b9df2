import ./seabed { Radius }

// The floor is at 1400, and one stone stands on another at x = 1000.
fn with_cairn() -> Reef {
  var seabed = Seabed.flat(1400)
  for x in [1000, 1000, 2000] { seabed.drop_stone(80, x) }

  Reef(seabed)
}

test "a larva settles on the floor, or on top of a stone" {
  var reef = with_cairn()
  reef.settle(:fan, 300)
  reef.settle(:whip, 1000)
  expect reef.coral.polyps.map(polyp => polyp.spot)
    == [Spot { x: 300, y: 1399 }, Spot { x: 1000, y: 1139 }]
}

test "larvae need room, and run out after nine" {
  var reef = with_cairn()
  reef.settle(:fan, 0)
  expect reef.settle(:fan, 13) fails Refusal.crowded
  for i in 1..9 { reef.settle(:fan, i * 14) }

  expect reef.settle(:fan, 500) fails Refusal.no_larvae
}

test "a stone can't crush coral, carry it off or be pulled from under it" {
  var reef = with_cairn()
  reef.settle(:fan, 300)
  reef.settle(:whip, 1000)
  expect reef.shift_stone(2, 330) fails Refusal.crushes
  expect reef.shift_stone(1, 1500) fails Refusal.anchored
  expect reef.shift_stone(0, 1500) fails Refusal.uproots
  reef.shift_stone(2, 500)
  expect reef.seabed.stones[2].center == Spot { x: 500, y: 1360 }
}

test "a polyp buds only into open water within its reach" {
  var reef = with_cairn()
  reef.settle(:fan, 300)
  expect not reef.bud(0, Spot { x: 316, y: 1400 })
  expect not reef.bud(0, Spot { x: 300, y: 1386 })
  expect not reef.bud(0, Spot { x: 300, y: 1379 })
  expect reef.bud(0, Spot { x: 300, y: 1380 })
  expect reef.larder.savings == [5400, 0]
}

test "a polyp that has saved too little buds once it has caught a flake" {
  var reef = with_cairn()
  reef.settle(:fan, 300)
  expect reef.bud(0, Spot { x: 300, y: 1383 })
  expect not reef.bud(1, Spot { x: 300, y: 1367 })
  reef.add_flake(Vector { x: 300.0, y: 1380.0 })
  reef.tick([:caught(1)])
  expect reef.bud(1, Spot { x: 300, y: 1367 })
  expect reef.larder.savings == [5400, 400, 0]
}

test "food is shared and upkeep is paid once a month" {
  var reef = with_cairn()
  reef.settle(:fan, 300)
  expect reef.bud(0, Spot { x: 300, y: 1383 })
  for _ in 0..4 { reef.tick([]) }

  expect reef.larder.savings == [5400, 0]
  reef.tick([])
  expect reef.month() == 1 and reef.larder.savings == [4860 - 121, 540 - 13]
}

test "a flake that's caught as a month ends is shared at once, and only within its colony" {
  var reef = with_cairn()
  reef.settle(:fan, 300)
  reef.settle(:fan, 320)
  expect reef.bud(0, Spot { x: 306, y: 1383 })
  for _ in 0..4 { reef.tick([]) }

  reef.add_flake(Vector { x: 310.0, y: 1380.0 })
  reef.tick([:caught(2)])
  expect reef.larder.savings == [4960 - 124, 6000 - 150, 1440 - 36]
  expect reef.recent_catch == [0, 0, 958]
}

test "a catch counts as recent only for the polyp that made it, and fades away" {
  var reef = with_cairn()
  reef.settle(:fan, 300)
  expect reef.bud(0, Spot { x: 300, y: 1383 })
  reef.add_flake(Vector { x: 300.0, y: 1380.0 })
  reef.tick([:caught(1)])
  expect reef.recent_catch == [0, 1000]
  for _ in 0..4 { reef.tick([]) }

  expect reef.recent_catch == [0, 958]
  for _ in 0..600 { reef.tick([]) }

  expect reef.recent_catch == [0, 0]
}

// A fan's foot is at (300, 1399), and a stone's top is at (2000, 1280).
fn is_accepted(x: F64, y: F64, fate: Fate) -> Bool {
  var reef = with_cairn()
  reef.settle(:fan, 300)
  reef.add_flake(Vector { x, y })
  reef.tick([fate]) catch _ { return false }
  true
}

test is_accepted {
  300.0, 1387.0, :caught(0) => true
  300.0, 1386.9, :caught(0) => false
  308.0, 1391.0, :caught(0) => true
  309.0, 1390.0, :caught(0) => false
  300.0, 1390.0, :caught(1) => false
  300.0, 1400.0, :caught(0) => false
  300.0, 1400.0, :settles   => true
  300.0, 1399.0, :settles   => false
  2000.0, 1281.0, :settles  => true
  2000.0, 1280.0, :settles  => false
  -0.1, 1500.0, :settles    => false
  -0.1, 500.0, :leaves      => true
  0.0, 500.0, :leaves       => false
  2800.0, 500.0, :leaves    => false
  2800.1, 500.0, :leaves    => true
  1500.0, 1500.0, :leaves   => false
}

test "one flake that ends in the wrong place has the whole tick refused" {
  var reef = with_cairn()
  reef.settle(:fan, 300)
  for x in [300.0, 600.0] { reef.add_flake(Vector { x, y: 1390.0 }) }

  before = copy reef
  expect reef.tick([:caught(0), :caught(0)]) fails WrongEnd { flake: 1 }
  expect reef == before
}

test "a stone can't take the place of one that coral lives on" {
  var reef = with_cairn()
  reef.settle(:fan, 1000)
  expect reef.shift_stone(0, 1000) fails Refusal.uproots
}

test "a move that would bring down coral's stone and crush coral too is refused for the first" {
  var reef = with_cairn()
  reef.settle(:fan, 1060)
  expect reef.shift_stone(0, 1020) fails Refusal.uproots
}

test "coral on one stone doesn't stop a pile that was laid before it from tumbling" {
  var reef = with_cairn()
  reef.settle(:fan, 2000)
  reef.shift_stone(0, 500)
  expect reef.seabed.stones.map(stone => stone.center)
    == [Spot { x: 500, y: 1360 }, Spot { x: 1000, y: 1360 }, Spot { x: 2000, y: 1360 }]
}

test "a stone can't be wedged in under a colony's foot, where it would be stuck for good" {
  var reef = with_cairn()
  reef.settle(:fan, 2105)
  expect reef.shift_stone(1, 2150) fails Refusal.crushes
  reef.shift_stone(1, 2240)
  reef.shift_stone(1, 2500)
}

// The stones and the larvae are kept close together, so that most of them end up in piles.
type Middle = Int where 1200 <= it <= 1500
type StoneNumber = Int where 0 <= it <= 4
type Slide = Int where -200 <= it <= 200
type Move = settle(Middle) | slide(StoneNumber, Slide)

// Finds the stone by how a larva sinks, and not by asking the reef what its coral holds on to.
fn stone_landed_on(seabed: Seabed, x: Across) -> Size? {
  landing = seabed.surface_at(x)
  if (Seabed { ..seabed, stones: [] }).surface_at(x) == landing { return none }
  seabed.stones.find_where(stone => (Seabed { ..seabed, stones: [stone] }).surface_at(x) == landing)
}

test "a stone that a larva has landed on never moves again, and a refusal changes nothing" (
  seed: u16,
  pile: [(Radius, Middle); 5],
  moves: List<Move>,
) {
  var seabed = Seabed.rolling(seed)
  for (radius, x) in pile { seabed.drop_stone(radius, x) }

  var reef = Reef(seabed), footholds = Map<Size, Spot>()
  for move in moves {
    before = copy reef
    stones = before.seabed.stones
    _ = match move {
      :settle(x) => {
        reef.settle(:fan, x)
        if stone_landed_on(before.seabed, x) is some(i) { footholds[i] = stones[i].center }
      }
      :slide(i, by) => reef.shift_stone(i, (stones[i].center.x + by).clamp(0, scene_width))
    } catch _ {
      expect reef == before
    }

    for i, center in footholds { expect reef.seabed.stones[i].center == center }
  }
}

// Where a larva lands and where a stone comes to rest are worked out in floats, which the claims
// take as they come. These two try them.
test "a first larva settles wherever it's let go, whatever lies below" (
  seed: u16,
  pile: [(Radius, Middle); 5],
  x: Middle,
) {
  var seabed = Seabed.rolling(seed)
  for (radius, at) in pile { seabed.drop_stone(radius, at) }

  var reef = Reef(seabed)
  expect reef.settle(:whip, x) succeeds
}

test "a larva is refused over a pile that stands out of the top of the scene" {
  var seabed = Seabed.rolling(1534)
  for (radius, x) in [
    (140, 1127), (139, 1070), (140, 1013), (140, 1000), (140, 1000), (140, 1000),
  ] {
    seabed.drop_stone(radius, x)
  }

  var reef = Reef(seabed)
  expect seabed.is_solid(Spot { x: 957, y: 0 })
  expect reef.settle(:fan, 957) fails Refusal.crowded
}

type OpenFloor = Int where 2400 <= it <= 2800

test "any stone of a bare pile can be moved to open floor, and lands just where it's put" (
  pile: [(Radius, Middle); 3],
  x: OpenFloor,
) {
  var seabed = Seabed.flat(1400)
  for (radius, at) in pile { seabed.drop_stone(radius, at) }

  var reef = Reef(seabed)
  stone = each(0..3)
  reef.shift_stone(stone, x)
  expect reef.seabed.stones[stone].center == Spot { x, y: 1400 - pile[stone].0 / 2 }
}

// Whether the reef can still be read once a piece of its saved text has been replaced.
fn loads_with(reef: Reef, honest: Str, forged: Str) -> Bool {
  saved = json.encode(reef)
  if not saved.contains(honest) { panic("{honest} isn't in {saved}") }
  json.try_decode<Reef>(saved.replace(honest, forged)) is not none
}

test "a saved reef isn't loaded if it's wrong about its food or its age" {
  var reef = with_cairn()
  reef.settle(:fan, 300)
  expect reef.bud(0, Spot { x: 300, y: 1383 })
  books = `"savings":[5400,0],"received":6000,"spent_on_buds":600,"spent_on_living":0`
  expect loads_with(reef, books, books.replace("5400,0", "5000,400"))
  expect not loads_with(reef, books, books.replace("5400", "5401"))
  expect not loads_with(reef, books, books.replace("5400", "5401").replace(":600,", ":599,"))
  expect not loads_with(reef, books, books.replace("5400", "5401").replace(":0", ":-1"))
  expect not loads_with(reef, `"recent_catch":[0,0]`, `"recent_catch":[0,-1]`)
  expect not loads_with(reef, `"birth_month":0`, `"birth_month":1`)
}

// Drops a flake on each of these polyps, which catches it.
fn feed(edit reef: Reef, polyps: [Size]) {
  for polyp in polyps { reef.add_flake(reef.coral.polyps[polyp].spot.vector()) }

  reef.tick(polyps.map(polyp => Fate.caught(polyp)))
}

// Polyps 0 to 5 are one whip and 6 to 11 another, and 12 is a twig on polyp 7. Each bud was paid
// for with one flake. A star has just come in.
fn with_two_whips() -> Reef {
  var reef = with_cairn()
  for x in [300, 600] {
    reef.settle(:whip, x)
    for i in 1..6 {
      tip = reef.coral.polyps.size - 1
      feed(edit reef, [tip])
      expect reef.bud(tip, Spot { x, y: 1399 - 16 * i })
    }
  }

  feed(edit reef, [7])
  expect reef.bud(7, Spot { x: 616, y: 1383 })
  reef.add_star(true)
  reef
}

test "a star goes by what a branch has caught lately, and a twig's catch isn't its stem's" {
  var reef = with_two_whips()
  feed(edit reef, [0, 1, 2, 12, 12, 12, 12, 12, 12])
  reef.choose_home(0)
  expect reef.stars[0].home?.branch == 0 and reef.stars[0].home?.perch == 4

  // Eight years on, one fresh flake outweighs the first whip's larger catch in all.
  for _ in 0..96 * ticks_a_month { reef.tick([]) }

  feed(edit reef, [11])
  expect reef.stars[0].home?.branch == 0
  reef.choose_home(0)
  expect reef.stars[0].home?.branch == 6 and reef.stars[0].home?.perch == 10
}

test "a saved reef isn't loaded if a star's perch is off its branch, or the branch is too short" {
  var reef = with_two_whips()
  reef.choose_home(0)
  home = `"branch":6,"perch":10`
  expect loads_with(reef, home, `"branch":0,"perch":5`)
  expect not loads_with(reef, home, `"branch":6,"perch":4`)
  expect not loads_with(reef, home, `"branch":6,"perch":12`)
  expect not loads_with(reef, home, `"branch":7,"perch":10`)
  expect not loads_with(reef, home, `"branch":12,"perch":12`)
}

test "a piece's savings are passed on, and what it caught stays counted" {
  var reef = with_two_whips()
  before = copy reef
  (had, saved) = (before.larder.savings, before.larder.savings[3..6].sum())
  reef.cut(3)
  expect reef.larder.savings == had[..3].map(crumbs => crumbs + saved / 3) + had[6..]
  expect reef.recent_catch == before.recent_catch[..3] + before.recent_catch[6..]
  expect reef.larder.cut_away == saved % 3 and saved > 3
  expect reef.snow == before.snow and reef.larder.spent_on_buds == before.larder.spent_on_buds
}

test "a cut feeds no other colony, even when that's all there is around it" {
  var reef = with_cairn()
  for x in [300, 320] { reef.settle(:fan, x) }

  expect reef.bud(0, Spot { x: 306, y: 1383 })
  feed(edit reef, [2])
  reef.cut(2)
  expect reef.larder.savings == [6400, 6000] and reef.larder.cut_away == 0
  reef.cut(0)
  expect reef.larder.savings == [6000] and reef.larder.cut_away == 6400
}

test "cutting a foot gives back a larva, and frees its stone unless other coral holds it" {
  var reef = with_cairn()
  for x in [1980, 2020] { reef.settle(:fan, x) }

  reef.cut(0)
  expect reef.larvae_left() == 8
  expect reef.shift_stone(2, 500) fails Refusal.anchored
  reef.cut(0)
  expect reef.larvae_left() == 9
  expect reef.shift_stone(2, 500) succeeds
}

// The star is on its perch, polyp 10, on the second whip.
fn star_after_cutting(root: Size) -> (Star, Int) {
  var reef = with_two_whips()
  reef.choose_home(0)
  while not reef.stars[0].is_at_home() { reef.move_stars() }

  reef.cut(root)
  (reef.stars[0], reef.stars.size)
}

test "a star drops if it's on the piece, and loses a home that's cut away or left too short" {
  at_home = star_after_cutting(12).0
  expect at_home.is_at_home() and at_home.home?.branch == 6 and at_home.home?.perch == 10
  expect star_after_cutting(11) == (Star { place: :on_polyp(10), roams_east: true }, 1)
  expect star_after_cutting(10) == (Star { place: :on_seabed(600, 1399), roams_east: true }, 1)
  moved_up = star_after_cutting(0).0
  expect moved_up.is_at_home() and moved_up.home?.branch == 0 and moved_up.home?.perch == 4
}

test "a star that drops on its way to a home elsewhere keeps that home" {
  var reef = with_two_whips()
  reef.choose_home(0)
  while not reef.stars[0].is_at_home() { reef.move_stars() }

  feed(edit reef, [0, 0, 0, 1, 1, 1])
  reef.choose_home(0)
  reef.cut(9)
  expect reef.stars[0].place == :on_seabed(600, 1399) and reef.stars[0].home?.perch == 4
}

test "a saved reef isn't loaded if it's wrong about what was cut away" {
  var reef = with_two_whips()
  reef.cut(0)
  food = `"cut_away":` + "{reef.larder.cut_away}"
  expect loads_with(reef, food, food)
  expect not loads_with(reef, food, `"cut_away":0`)
  expect not loads_with(reef, `"price":`, `"price":1`)
  expect not loads_with(reef, `"whips":1`, `"whips":2`)
  expect not loads_with(reef, `"fans":0,"whips":1`, `"fans":1,"whips":0`)
}

test "a star that has never dropped is saved as it was before stars had levels, and reads back" {
  reef = with_two_whips()
  saved = json.encode(reef)
  expect saved.contains(`"stars":[{"place":{"on_seabed":0},"roams_east":true}]`)
  expect json.try_decode<Reef>(saved) == reef
}

test "a star that has dropped is saved with its level beside its place, and reads back" {
  var reef = with_two_whips()
  reef.choose_home(0)
  while not reef.stars[0].is_at_home() { reef.move_stars() }

  expect json.encode(reef).contains(
    `"stars":[{"place":{"on_polyp":10},"home":{"branch":6,"perch":10},"roams_east":true}]`
  )
  reef.cut(10)
  saved = json.encode(reef)
  expect saved.contains(`"stars":[{"place":{"on_seabed":600},"roams_east":true,"level":1399}]`)
  expect json.try_decode<Reef>(saved) == reef
}
