// Which the visitor used last, the pointer or the keys.

pub var is_on_keys = false

// Where the pointer last was in the window.
var place: (F64, F64)? = none

// A browser may report a move where there was none, as when its tab comes back.
pub fn is_resting(event: PointerEvent) -> Bool {
  @is_on_keys and @place == (event.client_x, event.client_y)
}

pub fn turn_to_pointer(event: PointerEvent) {
  (@is_on_keys, @place) = (false, (event.client_x, event.client_y))
}

pub fn turn_to_keys() { @is_on_keys = true }

// The keys that lead to another tab or window aren't meant for the page.
pub fn is_for_page(event: KeyEvent) -> Bool {
  not (event.ctrl or event.alt or event.meta or event.key == "Shift")
}
