test "a first bud carries on its branch, and a second starts another" {
  var coral = Coral()
  coral.settle(:whip, Spot { x: 500, y: 1399 }, 0)
  coral.settle(:fan, Spot { x: 100, y: 1399 }, 0)
  coral.bud(1, Spot { x: 100, y: 1383 }, 1)
  coral.bud(2, Spot { x: 90, y: 1371 }, 2)
  coral.bud(2, Spot { x: 110, y: 1371 }, 3)
  coral.bud(4, Spot { x: 120, y: 1359 }, 4)
  expect coral.polyps.map(polyp => polyp.branch) == [0, 1, 1, 1, 4, 4]
  expect coral.polyps.map(polyp => polyp.foot) == [0, 1, 1, 1, 1, 1]
  expect coral.polyps.map(polyp => polyp.depth) == [0, 0, 1, 2, 2, 3]
  expect coral.polyps.map(polyp => polyp.species) == [:whip, :fan, :fan, :fan, :fan, :fan]
  expect coral.colony_count() == 2
}

test "there's room 14 mm from a polyp, and no nearer" {
  var coral = Coral()
  coral.settle(:fan, Spot { x: 100, y: 100 }, 0)
  expect coral.has_room_at(Spot { x: 114, y: 100 }) and coral.has_room_at(Spot { x: 90, y: 110 })
  expect not coral.has_room_at(Spot { x: 113, y: 100 })
  expect not coral.has_room_at(Spot { x: 91, y: 90 })
}

// This is saved as a Coral is, but has no rules to keep.
data Forgery { polyps: List<Polyp> }
Forgery is Json

// A fan whose polyps 0, 1 and 2 are one branch. Polyp 3 is the second bud of polyp 1.
fn loads_after(forge: fn(edit List<Polyp>)) -> Bool {
  var coral = Coral()
  coral.settle(:fan, Spot { x: 100, y: 1399 }, 0)
  coral.bud(0, Spot { x: 100, y: 1383 }, 1)
  coral.bud(1, Spot { x: 90, y: 1371 }, 2)
  coral.bud(1, Spot { x: 110, y: 1371 }, 3)
  var polyps = copy coral.polyps
  forge(edit polyps)
  json.try_decode<Coral>(json.encode(Forgery { polyps })) is not none
}

test "saved coral isn't loaded if a polyp doesn't follow from its parent" {
  expect loads_after((edit polyps) => polyps[3].spot.x = 111)
  expect not loads_after((edit polyps) => polyps[3].depth = 1)
  expect not loads_after((edit polyps) => for edit polyp in polyps { polyp.depth += 1 })
  expect not loads_after((edit polyps) => polyps[3].species = :whip)
  expect not loads_after((edit polyps) => polyps[3].branch = 0)
  expect not loads_after((edit polyps) => polyps[2].branch = 2)
  expect not loads_after((edit polyps) => (polyps[2].branch, polyps[3].branch) = (2, 0))
  expect not loads_after((edit polyps) => polyps[3].birth_month = 0)
}

test "saved coral isn't loaded if a polyp is crowded, or has come loose" {
  expect not loads_after((edit polyps) => polyps[3].spot = Spot { x: 100, y: 1368 })
  expect not loads_after((edit polyps) => polyps[3].spot.x = 120)
  expect not loads_after((edit polyps) => polyps[3].foot = 3)
}

// Whether a fan, a whip and a fan load with these numbers, and if so, which they then go by.
fn numbers_after_loading(saved: [Size?]) -> List<Size>? {
  var coral = Coral()
  for i, species in [Species.fan, :whip, :fan] {
    coral.settle(species, Spot { x: i * 50, y: 9 }, 0)
  }

  polyps = List.filled_by(3, i => Polyp { ..coral.polyps[i], number: saved[i], seed: none })
  loaded = try json.try_decode<Coral>(json.encode(Forgery { polyps }))
  List.filled_by(3, foot => number_of(loaded.polyps, foot))
}

test "colonies that were saved without numbers have the ones that they always had" {
  expect numbers_after_loading([none, none, none]) == [1, 1, 2]
  expect numbers_after_loading([none, none, 2]) == [1, 1, 2]
}

test "saved coral isn't loaded if a name is used twice, or is still to be given" {
  expect numbers_after_loading([1, 1, 2]) == [1, 1, 2]
  expect numbers_after_loading([1, 1, 1]) is none
  expect numbers_after_loading([2, 1, none]) is none
  expect numbers_after_loading([1, 2, 2]) is none
  expect numbers_after_loading([0, 1, 2]) is none
}

// Polyp 0 is a fan by itself. Polyps 1, 2 and 3 are another fan's stem, and 4 and 5 fork from 2.
fn forked() -> Coral {
  var coral = Coral()
  coral.settle(:fan, Spot { x: 500, y: 1399 }, 0)
  coral.settle(:fan, Spot { x: 100, y: 1399 }, 0)
  coral.bud(1, Spot { x: 100, y: 1383 }, 1)
  coral.bud(2, Spot { x: 90, y: 1371 }, 2)
  coral.bud(2, Spot { x: 110, y: 1371 }, 3)
  coral.bud(4, Spot { x: 120, y: 1359 }, 4)
  coral
}

test "a side stem stays one when the stem is cut, and the stump's next bud carries the stem on" {
  var coral = forked()
  coral.cut(Piece(coral.polyps, 3))
  expect coral.polyps.map(polyp => polyp.branch) == [0, 1, 1, 3, 3]
  expect coral.has_room_at(Spot { x: 90, y: 1371 })
  coral.bud(2, Spot { x: 90, y: 1371 }, 5)
  coral.bud(2, Spot { x: 85, y: 1388 }, 5)
  expect coral.polyps.map(polyp => polyp.branch) == [0, 1, 1, 3, 3, 1, 6]
  expect json.try_decode<Coral>(json.encode(coral)) == coral
}

test "a cut takes all that grew from its polyp, and only totals are kept of it" {
  var coral = forked()
  coral.cut(Piece(coral.polyps, 2))
  expect coral.polyps == forked().polyps[..2]
  expect coral.cut_away == CutTotals { polyps: 4, price: 2400 }
}

test "a colony keeps its number and its seeds when an older one is cut, even in an older save" {
  var coral = forked()
  if each(false, true) {
    polyps = coral.polyps.map(polyp => Polyp { ..polyp, number: none, seed: none })
    coral = json.decode<Coral>(json.encode(Forgery { polyps }))
  }

  coral.cut(Piece(coral.polyps, 0))
  expect number_of(coral.polyps, 0) == 2
  expect seed_of(coral.polyps, 0) == 1 and seed_of(coral.polyps, 3) == 4

  // Nor is the latest number given again.
  coral.cut(Piece(coral.polyps, 0))
  coral.settle(:fan, Spot { x: 100, y: 1399 }, 9)
  expect coral.polyps.size == 1 and number_of(coral.polyps, 0) == 3
}

test "coral that has been cut still isn't loaded if a branch forks or is broken" {
  var coral = forked()
  coral.cut(Piece(coral.polyps, 0))
  saved = json.encode(coral)
  expect json.try_decode<Coral>(saved) == coral
  expect json.try_decode<Coral>(saved.replace(`"branch":3`, `"branch":0`)) is none
  expect json.try_decode<Coral>(saved.replace(`"branch":3,"depth":3`, `"branch":0,"depth":3`))
    is none
}
