// The rules about presses. Read this before you add a control.
//
// A press that's made while a reading is being typed enters that reading, and then acts on the
// control that was pressed. `watch_readings` does that for every button, link and label. What's
// left for a control on an open sheet is this:
// - If its handler reads the entries or the verdict, it reads them from `latest`.
// - If a reading would enable it, it's also enabled while `is_typing`.
//
// A double press mustn't run on to a thing that the clerk hasn't looked at. The page drops the
// second half by itself if the first has put another control in that place. It can't tell if the
// same control now stands for the next thing, so such a control needs one of these:
// - A row that's known only by its position takes a `row_key`, if it can be replaced.
// - A control that has to stay, because it keeps the focus or sits among fields, asks `is_first`.
import browser
import ../rules/sheet { Sheet }
import ../store

// Whether a reading has been typed in a field that hasn't been left yet.
pub var is_typing = false

// Whether a control is being pressed while a reading's field has the focus.
var is_pressing = false

// Entering a reading can move any control, and a click misses one that moves while it's pressed.
// So the field keeps the focus until the click has its target, and is left before that hears it.
// The control may be anywhere, so this listens to the whole document while `fields` is on the page.
pub fn watch_readings(fields: Element) {
  on_exit(() => (@is_typing, @is_pressing) = (false, false))
  fields.on_input(_ => @is_typing = true)
  fields.on_focusout(_ => @is_typing = false)

  document.on_mousedown(event => {
    @is_pressing =
      event.button == 0 and focused_reading() is not none and control_under(event) is not none
    if @is_pressing { event.prevent_default() }
  }, capture: true)

  document.on_click(event => {
    if not @is_pressing { return }
    @is_pressing = false
    focused_reading()?.blur()
    control_under(event)?.focus(prevent_scroll: true, focus_visible: false)
  }, capture: true)

  await until false
}

fn control_under(event: MouseEvent) -> Element? {
  try (try event.target?.as<Element>()).closest("button, a, label, summary")
}

fn focused_reading() -> HTMLInputElement? {
  try (try document.active_element?.closest(".reading input")).as<HTMLInputElement>()
}

// The sheet as it's saved now, or none if it has been deleted. A view's own `sheet` is what was
// last drawn, so it lacks any reading that this press has entered, and the handler's own changes.
pub fn latest(drawn: Sheet) -> Sheet? { store.find(drawn.number) }

// A key that changes whenever the list's size does, so that a removal replaces every row. This is
// the surer way, since it also stops two taps that the browser doesn't count as a double tap. But a
// row that's replaced loses the focus, which its handler has to put back.
pub fn row_key(at: Size, size: Size) -> (Size, Size) { (at, size) }

// Whether this isn't the second half of what the browser counts as a double click or tap.
pub fn is_first(press: PointerEvent) -> Bool { press.click_count <= 1 }
