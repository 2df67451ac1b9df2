// The picture of a brittle star.
import browser
import math { tau }
import ../space { Vector }
import ./layer { Pen, add_curve, add_dot, fill, stroke }

const arm_joints = 13
const joint_length = 5.6
const outline = "rgb(8 16 30 / 0.75)"

// `time` is in ticks, and `number` makes each star move in its own way.
pub fn paint_star(pen: Pen, center: Vector, number: Int, time: F64) {
  color = ["#8ff0e0", "#ffe9a8", "#b9d8ff"][number % 3]
  arms = List.filled_by(5, arm => arm_of(center, F64(arm), F64(number), time))
  paint_arms(pen, arms, outline, 3.5)
  paint_arms(pen, arms, color, 0.0)
  pen.begin_path()
  add_dot(pen, center, 10.0)
  fill(pen, color)
  pen.begin_path()
  for arm in arms { add_dot(pen, center.toward(arm[1], 0.95), 1.6) }

  fill(pen, outline)
}

// A wave runs out along the arm, and curls it most at the tip.
fn arm_of(center: Vector, arm: F64, number: F64, time: F64) -> List<Vector> {
  var points: List<Vector> = [center], angle = number + arm * tau / 5.0
  for joint in 0..arm_joints {
    points.push(points[joint] + Vector.at_angle(angle) * joint_length)
    angle += 0.062 * F64(joint) * (F64(joint) * 0.42 - time * 0.09 + arm * 2.4 + number * 1.3).sin()
  }

  points
}

// Shorter and shorter stretches are drawn wider, which tapers the arms.
fn paint_arms(pen: Pen, arms: [List<Vector>], color: Str, extra_width: F64) {
  for (joints, width) in [(arm_joints, 2.0), (9, 3.4), (5, 5.0)] {
    pen.begin_path()
    for arm in arms { add_curve(pen, arm[..=joints]) }

    stroke(pen, color, width + extra_width)
  }
}
