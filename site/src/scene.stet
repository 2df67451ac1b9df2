// The canvas, and the unseen controls that lie over it.
import browser
import ./film
import ./hand
import ./space { Vector, scene_width }

// An arrow key moves the pointer this many millimeters.
const key_step = 40.0

pub view Scene() {
  <div class="stage">
    <div class="scene">
      <canvas role="img" aria-label="The reef" on.mount={await film.play(element)}></canvas>
      <Water/>
    </div>
  </div>
}

view Water() {
  <button
    class="water"
    aria-label="Settle a larva"
    aria-describedby="hint"
    on.pointermove={hand.point_at(position_of(event))}
    on.pointerleave={hand.point_at(none)}
    on.blur={hand.point_at(none)}
    on.keydown={
      if direction_of(event) is some(direction) {
        event.prevent_default()
        hand.move_pointer(direction * key_step)
      }
    }
    on.click={
      // A click that comes from the keyboard has no position of its own.
      if event.click_count > 0 { hand.point_at(position_of(event)) }

      // The second half of a double click would only land on the first one's larva.
      if event.click_count < 2 { hand.release_larva() }
    }
  ></button>
}

// The event has to be from a handler on an element that's as large as the scene.
fn position_of(event: PointerEvent) -> Vector {
  Vector { x: event.x, y: event.y } * (F64(scene_width) / event.width)
}

fn direction_of(event: KeyEvent) -> Vector? {
  match event.key {
    "ArrowLeft" => Vector { x: -1.0 }
    "ArrowRight" => Vector { x: 1.0 }
    "ArrowUp" => Vector { y: -1.0 }
    "ArrowDown" => Vector { y: 1.0 }
    else => none
  }
}
