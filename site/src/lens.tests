import ./seabed { Seabed }
import ./space { Spot, Vector }

test "polyps are shaded by their own catch, or by when they budded" {
  var reef = Reef(Seabed.flat(1400))
  for _ in 0..60 { reef.tick([]) }

  for x in [100, 200, 300] {
    reef.settle(:fan, x)
    for _ in 0..120 { reef.tick([]) }
  }

  for x in [100.0, 100.0, 100.0, 100.0, 200.0] { reef.add_flake(Vector { x, y: 1390.0 }) }

  reef.tick([:caught(0), :caught(0), :caught(0), :caught(0), :caught(1)])
  expect Lens.feeding.shades(reef) == [7, 2, 0]
  expect Lens.age.shades(reef) == [0, 3, 7]
  expect Lens.age.legend(reef) == ("Budded in year 1", "year 5")
  expect Lens.natural.shades(reef) is none
}

test "a bare seabed has nothing to shade" {
  expect Lens.age.shades(Reef(Seabed.flat(1400)))?.size == 0
}
