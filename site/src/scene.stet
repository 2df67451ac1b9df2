// The canvas, and the unseen controls that lie over it.
import browser
import page
import ./attention
import ./film
import ./grip
import ./hand
import ./press
import ./prune
import ./seabed { Stone }
import ./space { Vector, scene_height, scene_width }
import ./visit

// An arrow key moves the pointer or a stone this many millimeters. With Shift, its steps are fine
// enough to single out a polyp.
const key_step = 40.0
const fine_key_step = 5.0

pub view Scene() {
  <div class="stage" id="stage">
    <div
      class="scene"
      on.pointerdown={
        attention.turn_to_pointer(event)
        if event.button == 0 and not is_finger(event) { press_to_cut(event) }
      }
      on.lostpointercapture={if not is_finger(event) { press.let_go() }}
    >
      <canvas
        id="reef"
        role="img"
        aria-label="The reef"
        on.mount={await film.play(element)}
      ></canvas>
      <Water/>
      for i, stone in visit.sea.reef.seabed.stones key i { <StoneHandle number={i} stone={stone}/> }
    </div>
  </div>
}

// What was pressed captures the pointer, so a slip from the water onto a stone is still a click.
fn press_to_cut(event: PointerEvent) {
  if not hand.is_pruning or grip.held_stone is not none { return }
  pressed = browser.event_of(event.handle)?.target?.as<HTMLElement>() else return
  pressed.set_pointer_capture(event.id)
  press.press_at(scene_position(event))
}

view Water() {
  <button
    class="water"
    aria-label={if hand.is_pruning { "Cut the marked piece" } else { "Settle a larva" }}
    aria-describedby="hint"
    on.pointermove={
      if not attention.is_resting(event) {
        attention.aim_by_pointer(position_of(event), is_finger(event))
      }
    }
    on.pointerleave={attention.end_pointer_aim()}
    on.blur={if not keeps_focus(".water") { hand.look_away() }}
    on.keydown={
      if step_of(event) is some(step) {
        event.prevent_default()
        attention.aim_by_keys(step)
        scroll_to_aim()
      }

      // A key that's held down would go on to cut the stump.
      if hand.is_pruning and event.repeat and event.key == "Enter" { event.prevent_default() }
    }
    on.click={
      // A click that comes from the keyboard has no position of its own, so it needs an aim first.
      if event.click_count == 0 {
        if hand.aim is none { attention.aim_by_keys(Vector {}) } else { hand.use_tool() }
        scroll_to_aim()
      } else {
        press.click(position_of(event), event.click_count, is_finger(event))
      }
    }
  ></button>
}

// While Prune is chosen, coral comes first where it overlaps a stone, so every foot can be reached.
view StoneHandle(number: Size, stone: Stone) {
  var press_on_coral: Vector? = none

  fn go_down(event: PointerEvent) {
    position = scene_position(event)
    @press_on_coral = if prune.has_coral_at(position) { position } else { none }
    if @press_on_coral is none {
      prune.unmark()
      grip.take_hold(number, event.id, position.x, event.client_x)
    }
  }

  <div
    class="stone"
    class.anchored={visit.sea.reef.is_anchored(stone)}
    class.behind-coral={prune.piece is not none}
    role="slider"
    tabindex="0"
    aria-label="Stone {number + 1}"
    aria-describedby="hint"
    aria-valuemin="0"
    aria-valuemax={scene_width}
    aria-valuenow={stone.center.x}
    style.left="{percent(stone.center.x, scene_width)}%"
    style.top="{percent(stone.center.y, scene_height)}%"
    style.width="{percent(stone.half_width() * 2, scene_width)}%"
    on.pointerenter={attention.point_at_stone(number)}
    on.pointerleave={
      attention.point_at_stone(none)
      if hand.is_pruning { attention.end_pointer_aim() }
    }
    on.focus={attention.focus_on_stone(number)}
    on.blur={if not keeps_focus(".stone") { attention.focus_on_stone(none) }}
    on.pointerdown={if event.button == 0 { go_down(event) }}
    on.mousedown={
      // If the stone took the focus from the water, that would lose the mark.
      if @press_on_coral is not none { event.prevent_default() }

      // The second half of a double click on a foot mustn't move the stone that the first freed.
      if hand.is_pruning and event.click_count > 1 { grip.drop() }
    }
    on.pointermove={
      if attention.is_resting(event) { return }
      position = scene_position(event)
      grip.drag(event.id, position.x, event.client_x)
      if hand.is_pruning and grip.held_stone is none {
        attention.aim_by_pointer(position, is_finger(event))
      }
    }
    on.click={
      position = scene_position(event)
      is_swipe = is_finger(event) and not position.is_within(press.longest_stray, @press_on_coral)
      if @press_on_coral is not none and not is_swipe {
        press.click(position, event.click_count, is_finger(event))
      }
    }
    on.pointerup={grip.let_go(event.id)}
    on.pointercancel={grip.let_go(event.id)}
    on.keydown={
      if step_of(event) is some(step) and step.x != 0.0 {
        event.prevent_default()
        attention.turn_to_keys()
        grip.nudge(number, step.x.to_int_clamped())
        center_on(F64(visit.sea.reef.seabed.stones[number].center.x))
      }
    }
  ></div>
}

fn scroll_to_aim() {
  if hand.aim is some(aim) { center_on(aim.x) }
}

// A narrow window shows only part of the seabed, so it follows whatever the keys are steering.
fn center_on(x: F64) {
  left = x * box_of(".scene").width / F64(scene_width) - box_of(".stage").width / 2.0
  Window.scroll("stage", left.to_int_clamped(), 0)
}

fn box_of(selector: Str) -> page.Rect { page.rect(selector) else panic("the scene has gone") }

// A control hears a blur when the visitor leaves the tab too, though the focus is still its own.
fn keeps_focus(selector: Str) -> Bool { document.active_element?.matches(selector) == true }

// Not every pen can hover, so one taps as a finger does.
fn is_finger(event: PointerEvent) -> Bool { event.touch or event.pen }

fn percent(part: Int, whole: Int) -> F64 { F64(part) * 100.0 / F64(whole) }

fn scene_position(event: PointerEvent) -> Vector {
  box = box_of(".scene")
  Vector { x: event.client_x - box.x, y: event.client_y - box.y } * F64(scene_width) / box.width
}

// The event has to be from a handler on an element that's as large as the scene.
fn position_of(event: PointerEvent) -> Vector {
  Vector { x: event.x, y: event.y } * (F64(scene_width) / event.width)
}

fn step_of(event: KeyEvent) -> Vector? {
  length = if event.shift { fine_key_step } else { key_step }
  direction_of(event).map(direction => direction * length)
}

fn direction_of(event: KeyEvent) -> Vector? {
  match event.key {
    "ArrowLeft" => Vector { x: -1.0 }
    "ArrowRight" => Vector { x: 1.0 }
    "ArrowUp" => Vector { y: -1.0 }
    "ArrowDown" => Vector { y: 1.0 }
    else => none
  }
}
