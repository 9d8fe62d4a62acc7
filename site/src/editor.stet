// The page's state. Every change to the draft goes through `change`, so it's saved and can be
// undone.
import storage
import extra/undo
import widgets/toasts
import ./rules/answers { Answer }
import ./rules/draft { Draft }
import ./rules/examples { Example }
import ./rules/options { Refusal }
import ./rules/problems { find }
import ./rules/rearranging { Rearrangement }
import ./rules/rows { rows_of }
import ./rules/scopes { Scope }
import ./rules/values { Field }

const undo_steps = 200

var history = undo.History<Draft>.new(max_steps: undo_steps)

// Undo would otherwise erase what was done in another tab.
live saved = storage.slot("draft", Example.fan.draft(), on.outside_change: @history.clear())

pub live draft = @saved.value
pub live is_unreadable = @saved.is_unreadable
pub live options = @draft.options
pub live rows = rows_of(@draft)
pub live problems = find(@rows)
pub live lacks_title = @draft.title.is_blank()
pub live offers_nothing = not @rows.any(row => row.is_offered)
pub live problem_count = @problems.size + [@lacks_title, @offers_nothing].count(it => it)
pub live can_undo = @history.can_undo()
pub live can_redo = @history.can_redo()

// A tab that was frozen may have missed another's changes. What the seller asks for is then about a
// draft that's gone, and its ids may mean other variants now, so it mustn't be done.
fn was_stale() -> Bool {
  seen = copy @draft
  @saved.read_again()
  if @draft == seen { return false }
  toasts.show("Another tab has changed this listing. Check it, and then try again.", kind: :warning)
  true
}

// Returns false if this tab had to catch up instead. If `make_change` fails, none of it happens.
pub fn change<E>(make_change: fn(edit Draft) fails E) -> ignorable Bool fails E {
  if was_stale() { return false }
  var next = copy @draft
  @history.change(edit next, make_change)
  @saved.set(next)
  true
}

// Makes a change that may be refused. If it is, this tells the seller why and returns false.
pub fn attempt(make_change: fn(edit Draft) fails Refusal) -> ignorable Bool {
  change(make_change) catch refusal {
    toasts.show(refusal.explain(), kind: :warning)
    false
  }
}

pub fn rearrange(how: Rearrangement) { attempt(it => rearranging.rearrange(edit it, how)) }

// Gives answers as they were typed, in one step of Undo. Returns whether any was given.
pub fn give(entered: [Answer]) -> ignorable Bool {
  not entered.is_empty() and change(it => {
    for given in entered { it.answers.give(given.field, given.scope, given.tidy_text()) }
  })
}

pub fn answer(field: Field, scope: Scope, typed: Str) {
  give([Answer { field, scope, text: typed }])
}

pub fn undo_change() {
  if was_stale() { return }
  var earlier = copy @draft
  if @history.undo(edit earlier) { @saved.set(earlier) }
}

pub fn redo_change() {
  if was_stale() { return }
  var later = copy @draft
  if @history.redo(edit later) { @saved.set(later) }
}
