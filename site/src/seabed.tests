fn with_stones(places: [Across]) -> Seabed {
  var seabed = Seabed.flat(1400)
  for x in places { seabed.drop_stone(80, x) }

  seabed
}

fn centers(seabed: Seabed) -> List<(Int, Int)> {
  seabed.stones.map(stone => (Int(stone.center.x), Int(stone.center.y)))
}

test "a stone sinks a little into the mud, and another can stand on it" {
  expect centers(with_stones([1000, 1000])) == [(1000, 1360), (1000, 1220)]
}

test "a stone that lands on another's shoulder rolls down to the floor" {
  rolled = with_stones([1000, 1150]).stones[1].center
  expect rolled.x >= 1200 and rolled.y == 1360
}

test "pulling out the bottom stone lets the top one down" {
  expect centers(with_stones([1000, 1000]).with_stone_at(0, 2000)) == [(2000, 1360), (1000, 1360)]
}

test "a stone is 240 wide and 160 tall for a radius of 80" {
  seabed = with_stones([1000])
  expect seabed.is_solid(Spot { x: 1119, y: 1360 })
  expect not seabed.is_solid(Spot { x: 1120, y: 1360 })
  expect seabed.is_solid(Spot { x: 1000, y: 1281 })
  expect not seabed.is_solid(Spot { x: 1000, y: 1280 })
}

type Middle = Int where 1000 <= it <= 1600

fn heap(seed: Int, stones: [(Radius, Middle)]) -> Seabed {
  var seabed = Seabed.rolling(seed)
  for (radius, x) in stones[..min(stones.size, 6)] { seabed.drop_stone(radius, x) }

  seabed
}

test "the surface is in open water, and has rock just below it" (
  seed: Int,
  stones: List<(Radius, Middle)>,
  x: Across,
) {
  seabed = heap(seed, stones)
  expect seabed.holds(seabed.surface_at(x))

  // Where a pile stands out of the top of the scene, there's no water for the surface to be in.
  expect seabed.is_solid(seabed.surface_at(x)) == seabed.is_solid(Spot { x, y: 0 })
}

test "moving a stone that stands alone disturbs no other" (
  seed: Int,
  stones: List<(Radius, Middle)>,
) {
  var seabed = heap(seed, stones)
  count = seabed.stones.size
  seabed.drop_stone(40, 0)
  expect seabed.with_stone_at(count, scene_width).stones[..count] == seabed.stones[..count]
}

test "a large stone that leans on a higher small one stays put when another is moved" {
  var seabed = heap(21942266, [(123, 1023), (40, 1564), (46, 1586), (136, 1267)])
  seabed.drop_stone(40, 0)
  expect seabed.with_stone_at(4, scene_width).stones[..4] == seabed.stones[..4]
}
