// The loop that moves time on, and paints each frame.
import browser
import widgets/toasts
import ./attention
import ./hand
import ./larva
import ./paint/layer { Pen, pen_of }
import ./paint/marks
import ./paint/painter { Painter }
import ./paint/tint { tint_of }
import ./prune
import ./shifting
import ./space { scene_height, scene_width }
import ./visit

// More pixels than this across cost frames, and add little.
const most_pixels = 2800.0

pub fn play(canvas: HTMLCanvasElement) {
  var last_frame = await Window.next_frame()
  var painter = Painter(visit.sea, fit_to_screen(canvas)), replacements = visit.replacements
  loop {
    now = await Window.next_frame()

    // A hidden tab gets no frames, so a long gap counts as a short one.
    seconds = min(now - last_frame, 250.0) / 1000.0
    last_frame = now
    visit.pass_time(seconds)

    for cut in visit.take_fresh_cuts() {
      painter.let_sink(cut.before, cut.root, visit.lens, visit.tick_part)
    }

    scale = fit_to_screen(canvas)
    if painter.scale != scale or replacements != visit.replacements {
      (painter, replacements) = (Painter(visit.sea, scale), visit.replacements)
    }

    pen = pen_of(canvas)
    shows_flow = visit.lens == :flow or (attention.stone is not none and prune.piece is none)
    painter.glide(visit.sea, visit.tick_part, seconds, shows_flow)
    painter.paint(pen, visit.sea, visit.colonies, visit.lens, visit.tick_part)
    paint_marks(pen)
  }
}

fn paint_marks(pen: Pen) {
  if shifting.snag is some(snag) {
    marks.paint_snag(
      pen,
      visit.sea.reef.seabed.with_stone_at(snag.stone, snag.x).stones[snag.stone],
    )
  }

  aim = hand.aim else return
  if hand.branch is some(branch) { marks.paint_branch(pen, visit.sea, branch, visit.tick_part) }
  if prune.piece is some(piece) { marks.paint_piece(pen, visit.sea, piece, visit.tick_part) }
  marks.paint_pointer(pen, aim)
  if larva.landing is some(landing) {
    number = visit.sea.reef.coral.larvae_settled(hand.species) + 1
    marks.paint_landing(pen, aim, landing.vector(), tint_of(hand.species, number))
  }
}

// Gives the canvas as many pixels as it covers, and returns how many that is to the millimeter.
fn fit_to_screen(canvas: HTMLCanvasElement) -> F64 {
  pixels = (F64(canvas.client_width) * window.device_pixel_ratio).round().clamp(300.0, most_pixels)
  scale = pixels / F64(scene_width)
  if F64(canvas.width) != pixels {
    canvas.width = pixels
    canvas.height = (F64(scene_height) * scale).floor()
  }

  scale
}

pub action save_picture() {
  skip if running

  canvas = document.element("canvas#reef")
  picture = await canvas.blob("image/png")
    else return toasts.show("The picture couldn't be made.", kind: :error)
  Files.download(File([picture], "marine-snow-year-{visit.year}.png"))
}
