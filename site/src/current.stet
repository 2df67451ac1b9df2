// How the water flows past rock and through coral.
//
// The flow is kept as a stream function, which gives for each point of a grid how much water passes
// between that point and the seabed. Water runs along the lines where that's constant, and fastest
// where they crowd together. So none of it is lost, and none flows into rock.
import ./seabed { Seabed }
import ./space { Spot, Vector, scene_height, scene_width }

const spacing = 40
const columns = scene_width / spacing + 1
const rows = scene_height / spacing + 1

// This much water passes below the top of the scene, which makes its usual speed about 1.
pub const whole_stream = 1400.0

// Open water has a resistance of 1, and each polyp adds this much to the point nearest it.
const polyp_drag = 0.35

// Overshooting each correction makes the flow settle many times sooner.
const overshoot = 1.85

pub type Current { stream: List<F64>, resistance: List<F64>, is_rock: List<Bool> }

// Returns the flow once it has settled around the rock, and through the polyps at `polyps`.
pub fn Current.new(seabed: Seabed, polyps: [Spot] = []) -> Current {
  var current = Current {
    stream: List.filled_by(columns * rows, i => whole_stream - F64(i / columns * spacing)),
    resistance: List.filled(columns * rows, 1.0),
    is_rock: [],
  }

  for spot in polyps { current.add_polyp(spot) }

  current.reshape(seabed)
  current.relax(200)
  current
}

// Takes note of where the rock now is. The flow follows as it relaxes.
pub fn Current.reshape(edit self, seabed: Seabed) {
  @is_rock = List.filled_by(columns * rows, i => {
    seabed.is_solid(Spot { x: i % columns * spacing, y: i / columns * spacing })
  })

  for i, is_rock in @is_rock {
    if is_rock { @stream[i] = 0.0 }
  }
}

pub fn Current.add_polyp(edit self, spot: Spot) {
  (column, row) = ((spot.x + spacing / 2) / spacing, (spot.y + spacing / 2) / spacing)
  @resistance[row * columns + column] += polyp_drag
}

// Each sweep moves every point toward the average of its neighbors, weighted by resistance.
pub fn Current.relax(edit self, sweeps: Int) {
  for _ in 0..sweeps {
    for row in 1..rows - 1 {
      for column in 0..columns { @relax_point(row * columns + column, column) }
    }
  }
}

fn Current.relax_point(edit self, at: Int, column: Int) {
  if @is_rock[at] { return }

  // The water enters and leaves level, as if the scene were mirrored at its sides.
  west = if column == 0 { at + 1 } else { at - 1 }
  east = if column == columns - 1 { at - 1 } else { at + 1 }
  var total = 0.0, weights = 0.0
  for neighbor in [west, east, at - columns, at + columns] {
    weight = @resistance[at] + @resistance[neighbor]
    total += weight * @stream[neighbor]
    weights += weight
  }

  @stream[at] += overshoot * (total / weights - @stream[at])
}

// Returns the water's velocity when it flows eastward at a strength of 1.
pub fn Current.velocity_at(self, position: Vector) -> Vector {
  (x, y) = (position.x / F64(spacing), position.y / F64(spacing))
  (column, row) = (x.to_int_clamped(0, columns - 2), y.to_int_clamped(0, rows - 2))
  (across, down) = ((x - F64(column)).clamp(0.0, 1.0), (y - F64(row)).clamp(0.0, 1.0))
  at = row * columns + column
  (top_left, top_right) = (@stream[at], @stream[at + 1])
  (bottom_left, bottom_right) = (@stream[at + columns], @stream[at + columns + 1])
  Vector {
    x: ((top_left - bottom_left) * (1.0 - across) + (top_right - bottom_right) * across)
      / F64(spacing),
    y: ((top_right - top_left) * (1.0 - down) + (bottom_right - bottom_left) * down) / F64(spacing),
  }
}

// Returns the path, from west to east, of the water that has `stream` passing below it.
pub fn Current.streamline(self, stream: F64) -> List<Vector> {
  require 0.0 < stream < whole_stream

  List.filled_by(columns, column => {
    var row = 1
    while row < rows - 1 and @stream[row * columns + column] > stream { row += 1 }

    (above, below) = (@stream[(row - 1) * columns + column], @stream[row * columns + column])
    down = F64(row - 1) + (above - stream) / (above - below)
    Vector { x: F64(column * spacing), y: down * F64(spacing) }
  })
}
