test "each flake is caught, settles, leaves or drifts on" {
  var snow = Snow()
  for _ in 0..7 { snow.add_flake(Vector { x: 10.0, y: 20.0 }) }

  velocity = Vector { x: 3.0, y: 4.0 }
  snow.advance([:leaves, :caught(0), :settles, :drifts(velocity), :leaves, :settles, :leaves])
  expect (snow.fallen, snow.caught, snow.settled, snow.departed) == (7, 1, 2, 3)
  expect snow.drifting == [Flake { number: 3, position: Vector { x: 13.0, y: 24.0 }, velocity }]

  snow.add_flake(Vector {})
  expect snow.drifting.map(flake => flake.number) == [3, 7]
}

// A round says which flakes drift on, and new ones fall until there are that many to ask about.
test "a flake keeps its number for as long as it drifts, and then is gone for good" (
  rounds: List<List<Bool>>,
) {
  var snow = Snow(), in_water = List<Int>(), fallen = 0
  for drifts in rounds {
    while in_water.size < drifts.size {
      snow.add_flake(Vector {})
      in_water.push(fallen)
      fallen += 1
    }

    var fates = List<Fate>(), kept = List<Int>()
    for i, number in in_water {
      if drifts.get(i) == false {
        fates.push(:settles)
      } else {
        fates.push(:drifts(Vector { y: 1.0 }))
        kept.push(number)
      }
    }

    snow.advance(fates)
    in_water = kept
    expect snow.drifting.map(flake => Int(flake.number)) == in_water
  }
}
