// The canvas, and the loop that keeps it moving.
import browser
import ./paint/layer { pen_of }
import ./paint/painter { Painter }
import ./space { scene_height, scene_width }
import ./visit

// More pixels than this across cost frames, and add little.
const most_pixels = 2800.0

pub view Scene() {
  <div class="stage">
    <div class="scene">
      <canvas role="img" aria-label="The reef" on.mount={await animate(element)}></canvas>
    </div>
  </div>
}

fn animate(canvas: HTMLCanvasElement) {
  var last_frame = await Window.next_frame()
  var painter = Painter(visit.sea, fit_to_screen(canvas))
  loop {
    now = await Window.next_frame()

    // A hidden tab gets no frames, so a long gap counts as a short one.
    seconds = min(now - last_frame, 250.0) / 1000.0
    last_frame = now
    visit.pass_time(seconds)
    scale = fit_to_screen(canvas)
    if painter.scale != scale { painter = Painter(visit.sea, scale) }
    painter.glide(visit.sea, visit.tick_part, seconds)
    painter.paint(pen_of(canvas), visit.sea, visit.colonies, visit.tick_part)
  }
}

// Gives the canvas as many pixels as it covers, and returns how many that is to the millimeter.
fn fit_to_screen(canvas: HTMLCanvasElement) -> F64 {
  pixels = (F64(canvas.client_width) * window.device_pixel_ratio).round().clamp(300.0, most_pixels)
  scale = pixels / F64(scene_width)
  if F64(canvas.width) != pixels {
    canvas.width = pixels
    canvas.height = (F64(scene_height) * scale).floor()
  }

  scale
}
