// What a pointer's event means in the scene.
import browser
import page
import ./space { Vector, scene_width }

// Not every pen can hover, so one taps as a finger does.
pub fn is_finger(event: PointerEvent) -> Bool { event.touch or event.pen }

pub fn target_of(event: PointerEvent) -> HTMLElement? {
  browser.event_of(event.handle)?.target?.as<HTMLElement>()
}

pub fn box_of(selector: Str) -> page.Rect { page.rect(selector) else panic("the scene has gone") }

// Returns where an event is in millimeters. This works in any handler, such as a stone's.
pub fn position_in_scene(event: PointerEvent) -> Vector {
  box = box_of(".scene")
  Vector { x: event.client_x - box.x, y: event.client_y - box.y } * F64(scene_width) / box.width
}

// The same for a handler of the water's, whose event already says where it is in the scene, so
// nothing has to be measured. The two round differently, and using either for both would put some
// larvae or stones a millimeter to one side.
pub fn position_in_water(event: PointerEvent) -> Vector {
  Vector { x: event.x, y: event.y } * (F64(scene_width) / event.width)
}
