// The lines that show the current.
import browser
import ../current { whole_stream }
import ../sea { Sea }
import ./layer { Pen, add_curve, stroke }

const line_count = 17

// The dashes travel with the water, and the lines crowd together where it's fast.
pub fn paint_flow(pen: Pen, sea: Sea, tick_part: F64, opacity: F64) {
  travel = sea.water_passed + sea.flow * tick_part
  for line in 0..line_count {
    // The highest lines hardly bend, so they fade out behind the heading.
    pen.global_alpha = opacity * min(1.0, F64(line_count - 1 - line) / 7.0)
    pen.begin_path()
    add_curve(pen, sea.current.streamline(whole_stream * (F64(line) + 0.35) / F64(line_count)))
    stroke(pen, "rgb(110 210 240 / 0.18)", 3.0)
    pen.set_line_dash([70.0, 190.0])
    pen.line_dash_offset = F64(line * 97) - travel
    stroke(pen, "rgb(130 225 250 / 0.5)", 3.5)
    pen.set_line_dash(List<F64>())
  }

  pen.global_alpha = 1.0
}
