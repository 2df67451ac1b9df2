fn flow(current: Current, x: F64, y: F64) -> Vector { current.velocity_at(Vector { x, y }) }

// Two stones stand one on the other at x = 1400, and reach up to y = 1010.
fn past_a_cairn() -> Current {
  var seabed = Seabed.flat(1400)
  for _ in 0..2 { seabed.drop_stone(120, 1400) }

  Current(seabed)
}

test "over a flat floor the water runs level, and at one speed" {
  current = Current(Seabed.flat(1400))
  expect (flow(current, 10.0, 1390.0) - Vector { x: 1.0 }).length() < 0.001
  expect (flow(current, 2000.0, 300.0) - Vector { x: 1.0 }).length() < 0.001
  expect current.streamline(500.0).all(point => point.y.is_near(900.0, 0.001))
}

test "the water rises before stones, races over them, and is slack at their foot" {
  current = past_a_cairn()
  expect flow(current, 1180.0, 1080.0).y < -0.4 and flow(current, 1620.0, 1080.0).y > 0.4
  expect flow(current, 1400.0, 980.0).x > 1.7
  expect flow(current, 1620.0, 1370.0).length() < 0.3
  expect flow(current, 1400.0, 1130.0).length() == 0.0
  expect current.streamline(50.0)[35].y < 1040.0
}

test "the flow is level again once the stones are gone" {
  var current = past_a_cairn()
  current.reshape(Seabed.flat(1400))
  current.relax(200)
  expect (flow(current, 1400.0, 1130.0) - Vector { x: 1.0 }).length() < 0.01
}

test "dense coral slows the water in it, and sends more over its top" {
  var current = Current(Seabed.flat(1400))
  for x in 1200..1600 by 20 {
    for y in 1000..1400 by 20 { current.add_polyp(Spot { x, y }) }
  }

  current.relax(200)
  expect flow(current, 1400.0, 1200.0).x < 0.7 and flow(current, 1400.0, 930.0).x > 1.1
}
