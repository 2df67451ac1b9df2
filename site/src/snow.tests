test "each flake is caught, settles, leaves or drifts on" {
  var snow = Snow()
  for _ in 0..7 { snow.add_flake(Vector { x: 10.0, y: 20.0 }) }

  velocity = Vector { x: 3.0, y: 4.0 }
  snow.advance([:leaves, :caught(0), :settles, :drifts(velocity), :leaves, :settles, :leaves])
  expect (snow.fallen, snow.caught, snow.settled, snow.departed) == (7, 1, 2, 3)
  expect snow.drifting == [Flake { number: 3, position: Vector { x: 13.0, y: 24.0 }, velocity }]

  snow.add_flake(Vector {})
  expect snow.drifting.map(flake => flake.number) == [3, 7]
}
