// A field saves its text when it loses the focus, but not if it's taken away while it has it.
//
// The browser also sends `change` and `blur` when the whole page loses the focus, as to another
// tab. That's only a pause, so they're held back from every text field until its entry really ends.
import browser

// The field that's waiting for the page to get the focus back.
var paused: HTMLInputElement? = none

// A field's text when its `change` was held back. The browser won't send another for the same text.
var unreported: (HTMLInputElement, Text)? = none

// The listeners last as long as the caller's task.
pub fn bridge_pauses() {
  window.on_change(event => hear_change(event), capture: true)
  window.on_blur(event => hear_blur(event), capture: true)
  window.on_focus(_ => end_pause(), capture: true)
  window.on_keydown(
    event => if event.key == "Enter" and not event.is_composing { report_change() },
    capture: true,
  )
}

// Saves whatever is being typed. If the field is about to be removed, wait for a draw first.
pub fn finish() {
  if document.active_element is some(field) { field.blur() }
  report_change()
  end_pause()
}

// Stops an event that only means a pause, and returns its field.
fn hold_back(event: Event) -> HTMLInputElement? {
  field = try event.target?.as<HTMLInputElement>()
  if document.has_focus() or not is_active(field) or field.type != "text" { return none }
  event.stop_propagation()
  field
}

fn is_active(field: HTMLInputElement) -> Bool { field.is_same_node(document.active_element) }

fn hear_change(event: Event) {
  @unreported = hold_back(event).map(field => (field, field.value))
}

fn hear_blur(event: Event) {
  if event.target?.as<HTMLInputElement>() is none { return }
  @paused = hold_back(event)
  if @paused is none { report_change() }
}

// A page that lacks the focus sends no `blur` when a field is left.
fn end_pause() {
  if @paused.take() is some(field) and not is_active(field) { send(field, "blur") }
}

fn report_change() {
  if @unreported.take() is some((field, text)) and field.value == text { send(field, "change") }
}

action send(field: HTMLInputElement, name: Text) {
  overlap if running

  _ = await field.dispatch_event(Event(name, bubbles: name == "change"))
}
