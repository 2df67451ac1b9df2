import ./space { Spot }

test "it finds the same polyps as looking at every one" (
  places: List<(u8, u8)>,
  x: i8,
  y: u8,
  radius: u8,
) {
  spots = places.map(((across, down)) => Spot { x: across, y: down })
  var neighborhood = Neighborhood()
  for i, spot in spots {
    neighborhood.add(Polyp {
      spot,
      species: :fan,
      parent: none,
      foot: i,
      branch: i,
      depth: 0,
      birth_month: 0,
    })
  }

  center = Vector { x: F64(x), y: F64(y) }
  distances = spots.map(spot => (spot.vector() - center).length())
  near = List.filled_by(spots.size, i => i).filter(i => distances[i] <= F64(radius))
  expect neighborhood.within(F64(radius), center).map(it => Int(it.polyp)).sorted() == near
  expect neighborhood.nearest(F64(radius), center).map(i => distances[i])
    == near.map(i => distances[i]).min()
}
