// A field saves its text when it loses the focus, but not if it's taken away while it has it.
import browser

// Saves whatever is being typed. If the field is about to be removed, wait for a draw first.
pub fn finish() {
  if document.active_element is some(field) { field.blur() }
}
