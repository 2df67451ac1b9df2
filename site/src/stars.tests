import ./seabed { Stone }

const mud = Seabed.flat(1400)

// Each colony is one upright stem of the given length. They're numbered one after another.
fn stems(places: [(Across, Int)]) -> Coral {
  var coral = Coral()
  for (x, length) in places {
    spot = Spot { x, y: 1399 }
    if coral.has_room_at(spot) { coral.settle(:whip, spot, 0) }
    for i in 1..length {
      grow(edit coral, coral.polyps.size - 1, Spot { x, y: 1399 - 16 * i })
    }
  }

  coral
}

fn grow(edit coral: Coral, parent: Size, spot: Spot) { coral.bud(parent, spot, 0) }

fn walker(x: Across, level: Down? = none) -> Star {
  Star { place: :on_seabed(x, level), roams_east: true }
}

fn catches(coral: Coral, by_polyp: [(Int, Int)]) -> List<Int> {
  var recent = List.filled(coral.polyps.size, 0)
  for (polyp, crumbs) in by_polyp { recent[polyp] = crumbs }

  recent
}

test "a star chooses by a whole branch's catch, and not by its best polyp's" {
  coral = stems([(100, 6), (300, 6), (500, 6)])
  recent = catches(coral, [(1, 500), (7, 300), (11, 300), (13, 100)])
  expect best_branch(coral, recent, [walker(0)], 0) == 6
}

test "a better branch is passed over if it's too far, too short or another's home" {
  coral = stems([(100, 6), (300, 5), (600, 6), (1101, 6)])
  recent = catches(coral, [(0, 1), (6, 900), (11, 50), (17, 900)])
  neighbor = Star { ..walker(0), home: home_on(coral, 11) }
  expect best_branch(coral, recent, [walker(100)], 0) == 11
  expect best_branch(coral, recent, [walker(101)], 0) == 17
  expect best_branch(coral, recent, [walker(100), neighbor], 0) == 0
  expect best_branch(coral, recent, [walker(100), neighbor], 1) == 11
  expect best_branch(coral, recent, [walker(2102)], 0) is none
}

test "a tie goes to the older branch, and bare seabed has nothing to choose" {
  coral = stems([(300, 6), (100, 6)])
  expect best_branch(coral, catches(coral, []), [walker(0)], 0) == 0
  expect best_branch(Coral(), [], [walker(0)], 0) is none
}

test "a star moves house by climbing down, crossing the seabed and climbing up" {
  coral = stems([(100, 6), (130, 6)])
  var star = Star { ..walker(0), place: :on_polyp(2), home: home_on(coral, 6) }
  var path = List<Place>()
  while not star.is_at_home() {
    star.crawl(coral, mud)
    path.push(star.place)
  }

  down: List<Place> = [:on_polyp(1), :on_polyp(0)]
  across = [100, 112, 124, 130].map(x => Place.on_seabed(x, none))
  up = [6, 7, 8, 9, 10].map(polyp => Place.on_polyp(polyp))
  expect path == down + across + up
}

test "a star with no home turns back at the edge of the scene" {
  var star = walker(scene_width - 12)
  for _ in 0..4 { star.crawl(Coral(), mud) }

  expect star.place == :on_seabed(scene_width - 24, none)
}

test "a star with no home climbs down, and roams" {
  coral = stems([(100, 3)])
  var star = Star { ..walker(0), place: :on_polyp(2) }, path = List<Place>()
  for _ in 0..4 {
    star.crawl(coral, mud)
    path.push(star.place)
  }

  expect path == [:on_polyp(1), :on_polyp(0), :on_seabed(100, none), :on_seabed(112, none)]
}

// The lower stone reaches from x = 1040 to 1160, and the upper one from 880 to 1240.
const overhang = Seabed {
  ..mud,
  stones: [
    Stone { center: Spot { x: 1100, y: 1380 }, radius: 40, turn: 0 },
    Stone { center: Spot { x: 1060, y: 1245 }, radius: 120, turn: 1 },
  ],
}

test "a star stays under an overhang until it crawls out or meets a stone" {
  (roams_east, steps, end) = each((false, 11, 868), (true, 4, 1048))
  var star = Star { place: :on_seabed(1000, 1399), roams_east }
  for _ in 0..steps {
    expect star.spot(Coral(), overhang).y == 1399
    star.crawl(Coral(), overhang)
  }

  expect star.spot(Coral(), overhang) == overhang.surface_at(end)
  expect star.place == :on_seabed(end, none)
}

test "a star crawls out from under an overhang to reach a home on top of it" {
  var coral = Coral()
  coral.settle(:whip, overhang.surface_at(976), 0)
  var star = Star { place: :on_seabed(1000, 1399), home: home_on(coral, 0), roams_east: false }
  var path = List<Spot>()
  while not star.is_at_home() {
    star.crawl(coral, overhang)
    path.push(star.spot(coral, overhang))
  }

  expect path.last_where(spot => spot.y == 1399)?.x == 880
}

test "a star that has dropped is neither buried nor left in open water when stones are moved" {
  expect walker(1100, level: 1399).spot(Coral(), overhang).y == 1128
  expect walker(1100, level: 1128).spot(Coral(), mud).y == 1399
}
