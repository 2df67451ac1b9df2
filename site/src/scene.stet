// The canvas, and the unseen controls that lie over it. press.stet explains the order of a press's
// events.
import browser
import ./attention
import ./film
import ./hand
import ./pointing { box_of, is_finger, position_in_scene, position_in_water, target_of }
import ./press
import ./prune
import ./seabed { Stone }
import ./shifting
import ./space { Vector, scene_height, scene_width }
import ./visit

// An arrow key moves the aim or a stone this many millimeters. With Shift, its steps are fine
// enough to single out a polyp.
const key_step = 40.0
const fine_key_step = 5.0

pub view Scene() {
  <div class="stage" id="stage">
    <div
      class="scene"
      on.pointerdown={
        attention.turn_to_pointer(event)

        // If the water had this handler itself, it would capture every press, and not just a cut's.
        if target_of(event)?.matches(".water") == true { press.go_down(event, :water) }
      }
      on.lostpointercapture={press.let_go_of_mark(event)}
    >
      <canvas
        id="reef"
        role="img"
        aria-label="The reef"
        on.mount={await film.play(element)}
      ></canvas>
      <Water/>
      for i, stone in visit.sea.reef.seabed.stones key i { <StoneHandle number={i} stone={stone}/> }
    </div>
  </div>
}

view Water() {
  <button
    class="water"
    aria-label={if hand.is_pruning { "Cut the marked piece" } else { "Settle a larva" }}
    aria-describedby="hint"
    on.pointermove={
      if not attention.is_resting(event) {
        attention.aim_by_pointer(position_in_water(event), is_finger(event))
      }
    }
    on.pointerleave={attention.end_pointer_aim()}
    on.blur={if not keeps_focus(".water") { hand.look_away() }}
    on.keydown={
      if step_of(event) is some(step) {
        event.prevent_default()
        attention.aim_by_keys(step)
        scroll_to_aim()
      }

      // A key that's held down would go on to cut the stump.
      if hand.is_pruning and event.repeat and event.key == "Enter" { event.prevent_default() }
    }
    on.click={
      // A click that comes from the keyboard has no position of its own, so it needs an aim first.
      if event.click_count == 0 {
        if hand.aim is none { attention.aim_by_keys(Vector {}) } else { hand.use_tool() }
        scroll_to_aim()
      } else {
        press.click(event, :water)
      }
    }
  ></button>
}

view StoneHandle(number: Size, stone: Stone) {
  <div
    class="stone"
    class.anchored={visit.sea.reef.is_anchored(stone)}
    class.behind-coral={prune.piece is not none}
    role="slider"
    tabindex="0"
    aria-label="Stone {number + 1}"
    aria-describedby="hint"
    aria-valuemin="0"
    aria-valuemax={scene_width}
    aria-valuenow={stone.center.x}
    style.left="{percent(stone.center.x, scene_width)}%"
    style.top="{percent(stone.center.y, scene_height)}%"
    style.width="{percent(stone.half_width() * 2, scene_width)}%"
    on.pointerenter={attention.point_at_stone(number)}
    on.pointerleave={
      attention.point_at_stone(none)
      if hand.is_pruning { attention.end_pointer_aim() }
    }
    on.focus={attention.focus_on_stone(number)}
    on.blur={if not keeps_focus(".stone") { attention.focus_on_stone(none) }}
    on.pointerdown={press.go_down(event, :stone(number))}
    on.mousedown={press.mouse_down_on_stone(event, number)}
    on.pointermove={
      if attention.is_resting(event) { return }
      press.drag(event)
      if hand.is_pruning and press.held_stone is none {
        attention.aim_by_pointer(position_in_scene(event), is_finger(event))
      }
    }
    on.pointerup={press.let_go_of_stone(event)}
    on.pointercancel={press.let_go_of_stone(event)}
    on.click={press.click(event, :stone(number))}
    on.keydown={
      if step_of(event) is some(step) and step.x != 0.0 {
        event.prevent_default()
        attention.turn_to_keys()
        shifting.nudge(number, step.x.to_int_clamped())
        center_on(F64(shifting.center_x(number)))
      }
    }
  ></div>
}

fn scroll_to_aim() {
  if hand.aim is some(aim) { center_on(aim.x) }
}

// A narrow window shows only part of the seabed, so it follows whatever the keys are steering.
fn center_on(x: F64) {
  left = x * box_of(".scene").width / F64(scene_width) - box_of(".stage").width / 2.0
  Window.scroll("stage", left.to_int_clamped(), 0)
}

// A control hears a blur when the visitor leaves the tab too, though the focus is still its own.
fn keeps_focus(selector: Str) -> Bool { document.active_element?.matches(selector) == true }

fn percent(part: Int, whole: Int) -> F64 { F64(part) * 100.0 / F64(whole) }

fn step_of(event: KeyEvent) -> Vector? {
  length = if event.shift { fine_key_step } else { key_step }
  direction_of(event).map(direction => direction * length)
}

fn direction_of(event: KeyEvent) -> Vector? {
  match event.key {
    "ArrowLeft" => Vector { x: -1.0 }
    "ArrowRight" => Vector { x: 1.0 }
    "ArrowUp" => Vector { y: -1.0 }
    "ArrowDown" => Vector { y: 1.0 }
    else => none
  }
}
