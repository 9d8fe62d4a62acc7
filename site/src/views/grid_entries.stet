// The texts that go into the grid, and the answers that come out of it.
//
// The grid reports a cell only if its text changes. But the form has to hear of every entry, since
// a value that's entered becomes the variant's own even if it's the one that was inherited. So this
// file keeps an entry's text from ever being the same as its cell's, in two ways.
// - What's typed or pasted is `marked` on its way to the grid, and `unmarked` on its way back.
// - An entry's first key and Delete's blank go straight to the grid, where they can't be marked. So
//   a cell's text is `padded` if it could match one of those.
import fields
import extra/data_table/clipboard_text
import extra/data_table/grid
import ../editor
import ../rules/answers { Answer }
import ../rules/rows { Row }
import ../rules/values { Field }

// The last three fields are named after the cases of Field.
pub data Line { key: Text, label: Text, status: Text, price: Text, weight: Text, barcode: Text }
pub Line is fields.Fields

// No key types this.
const mark = "\u{1}"

fn marked(text: Str) -> Text { text + mark }

fn unmarked(text: Str) -> Str { text.strip_suffix(mark) else text }

// This is copied along with the cell, so it has to be something that a paste ignores.
fn padded(text: Str) -> Text { " {text}" }

// What a cell gives to be searched, copied or edited.
pub fn cell_text(row: Row, field: Field) -> Text {
  match row.outcome(field) {
    :settled(value) => field.write(value)
    :unreadable(bad) => padded(bad[0].text)
    // A sum below zero would be pasted back as an extra, so it's left out. Delete still has to be
    // heard if the variant has an answer of its own.
    :missing | :competing(_) | :out_of_range(_, _) => {
      if editor.draft.answers.given_for(field, row.variant) is none { "" } else { padded("") }
    }
  }
}

pub view CellEditor(cursor: grid.cursor<Line>, editing: grid.Editing<Line>) {
  var typed: Text = unmarked(editing.text).trim()

  <input
    id={cursor.editor_id}
    aria-label="{editing.column.label} for {editing.record.label}"
    autocomplete="off"
    value={edit @typed}
    on.input={cursor.set_text(marked(value))}
    on.blur={_ = cursor.keep()}
  />
}

// Returns what to hand the grid in place of the seller's paste.
pub fn marked_paste(pasted: Str) -> TextEvent {
  rows = clipboard_text.read(pasted).map(texts => texts.map(text => marked(text)))
  TextEvent { text: clipboard_text.write(rows) }
}

// Returns what was entered on one line, as its variant's own answers.
pub fn answers_in(edited: grid.Edit<Line>, row: Row) -> List<Answer> {
  edited.fields
    .filter_map(name => Field.from_name(name))
    .map(field => Answer { field, scope: row.variant, text: unmarked(edited.after.text_of(field)) })
}

fn Line.text_of(self, field: Field) -> Str {
  match field {
    :price => @price
    :weight => @weight
    :barcode => @barcode
  }
}
