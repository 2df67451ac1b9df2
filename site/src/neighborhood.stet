// An index of the coral, to find the polyps near a place without looking at them all.
import ./coral { Polyp }
import ./space { Vector, scene_height, scene_width }

const cell_size = 32
const columns = scene_width / cell_size + 1
const rows = scene_height / cell_size + 1

pub data Neighbor { polyp: Size, position: Vector }

pub type Neighborhood { cells: List<List<Neighbor>>, ends_branch: List<Bool> = [] }

pub fn Neighborhood.new() -> Neighborhood {
  Neighborhood { cells: List.filled(columns * rows, List<Neighbor>()) }
}

// Polyps have to be added in the coral's own order.
pub fn Neighborhood.add(edit self, polyp: Polyp) {
  position = polyp.spot.vector()
  cell = row_of(position.y) * columns + column_of(position.x)
  place = @ends_branch.size
  @cells[cell].push(Neighbor { polyp: place, position })
  @ends_branch.push(true)
  if polyp.parent is some(parent) and polyp.branch != place { @ends_branch[parent] = false }
}

pub fn Neighborhood.is_tip(self, polyp: Size) -> Bool { @ends_branch[polyp] }

pub fn Neighborhood.within(self, radius: F64, center: Vector) -> List<Neighbor> {
  var found = List<Neighbor>()
  @visit(radius, center, neighbor => found.push(neighbor))
  found
}

pub fn Neighborhood.nearest(self, radius: F64, center: Vector) -> Size? {
  var best: Size? = none, least = F64.infinity()
  @visit(radius, center, neighbor => {
    distance = (neighbor.position - center).length()
    if distance < least { (best, least) = (neighbor.polyp, distance) }
  })

  best
}

fn Neighborhood.visit(self, radius: F64, center: Vector, found: fn(Neighbor)) {
  for row in row_of(center.y - radius)..=row_of(center.y + radius) {
    for column in column_of(center.x - radius)..=column_of(center.x + radius) {
      for neighbor in @cells[row * columns + column] {
        if (neighbor.position - center).length() <= radius { found(neighbor) }
      }
    }
  }
}

fn column_of(x: F64) -> Int { (x / F64(cell_size)).to_int_clamped(0, columns - 1) }
fn row_of(y: F64) -> Int { (y / F64(cell_size)).to_int_clamped(0, rows - 1) }
