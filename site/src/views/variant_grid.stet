// Every variant as a line of a spreadsheet. What's typed or pasted here is that variant's own
// answer.
import browser
import fields
import extra/data_table
import extra/data_table/clipboard_text
import extra/data_table/grid
import widgets/toasts
import ../editor
import ../navigation
import ../rules/answers { Answer }
import ../rules/cells { cell_of }
import ../rules/pasting { Directory }
import ../rules/rows { Row }
import ../rules/scopes
import ../rules/values { Field }
import ./extra_mark { ExtraMark }
import ./more_below { MoreBelow }
import ./swatch { Swatch }

// The last three fields are named after the cases of Field.
data Line { key: Text, label: Text, status: Text, price: Text, weight: Text, barcode: Text }
pub Line is fields.Fields

table Status | label: Str      | tone: Literal {
  ready      | "Ready"         | "success"
  faulty     | "Has a problem" | "danger"
  withdrawn  | "Not offered"   | "muted"
}

// Prices have the longest notes, so they get all the room that's left.
table width_of(field: Field) -> data_table.Width? {
  :price   => none
  :weight  => 260
  :barcode => 220
}

live rows_by_key = Map.of(editor.rows, row => (scopes.key(row.variant), row))
live faulty = Set.of(editor.problems.flat_map(problem => problem.variants))

pub view VariantGrid() {
  var refusal: Text? = none
  live lines = editor.rows.map(row => line_of(row))
  live columns = [data_table.column("label", "Variant", width: 220)]
    + Field.all.map(
      field => data_table.column(field.name, field.label, sortable: false, width: width_of(field))
    )
    + [data_table.column("status", "Status", filter: true, width: 140)]
  live table =
    data_table.table(@lines, line => line.key, @columns, is_paged: false, selectable: true)
  live cursor = grid.cursor(
    @table,
    can_edit: (_, column) => Field.from_name(column) is not none,
    on.edit: save(value),
    on.open: navigation.open_variant(@rows_by_key[value.key].variant),
  )

  fn offer_ticked(is_offered: Bool) {
    variants = @table.selected_rows().map(line => @rows_by_key[line.key].variant)
    editor.change(it => {
      for variant in variants { it.offers.set(variant, is_offered) }
    })

    @table.clear_selection()
  }

  // The grid's own paste goes by position, so it mustn't hear of one that starts at the names.
  fn take_named_paste(event: ClipboardEvent) {
    @refusal = none
    if @cursor.block?.left != 0 or @cursor.editing is not none { return }
    event.prevent_default()
    event.stop_propagation()
    @cursor.cancel()  // This clears what the grid last said, such as "Changed 2 cells".
    text = event.clipboard_data?.get_data("text/plain") else ""
    if text.is_empty() { return }
    paste_by_name(clipboard_text.read(text), @table.visible_columns) catch refused {
      @refusal = refused.explain()
    }
  }

  // This runs just after the grid's own paste, which has skipped the cells that it wouldn't change.
  fn paste_every_cell(event: TextEvent) {
    if event.in_text_field or event.text.is_empty() { return }
    pasted = clipboard_text.read(event.text).map(texts => texts.map(text => as_changed(text)))
    @cursor.paste(TextEvent { ..event, text: clipboard_text.write(pasted) })
  }

  <section class="panel">
    <hgroup>
      <h2>"Every variant"</h2>
      <p>
        "Type over a cell to make an exception, or paste from a spreadsheet. Delete takes a variant's own answer away."
      </p>
      <p>
        "A paste that starts in the Variant column goes by the names there, even to variants that are hidden. "
        "One that starts in another column goes by position."
      </p>
    </hgroup>
    if @refusal is some(reason) { <p class="alert warning" role="alert">{reason}</p> }
    <data_table.Toolbar table={@table}>
      <button disabled={@table.selected.is_empty()} on.click={offer_ticked(true)}>
        "Offer ticked"
      </button>
      <button disabled={@table.selected.is_empty()} on.click={offer_ticked(false)}>
        "Withdraw ticked"
      </button>
    </data_table.Toolbar>
    <MoreBelow>
      <grid.Grid
        class="sheet"
        table={@table}
        cursor={@cursor}
        label="Every variant"
        on.mount={element.on_paste(event => take_named_paste(event), capture: true)}
        on.paste={paste_every_cell(event)}
      >
        view cell(line, column) {
          if @rows_by_key.get(line.key) is some(row) { <GridCell row={row} column={column}/> }
        }
        view editor(editing) { <CellEditor cursor={@cursor} editing={editing}/> }
      </grid.Grid>
    </MoreBelow>
    <data_table.Footer table={@table}/>
  </section>
}

fn paste_by_name(pasted: [List<Text>], columns: [data_table.Column]) {
  lines = pasting.named_lines(pasted, columns.map(column => Field.from_name(column.field)))
  entered = pasting.answers_in(lines, Directory(editor.options))
  if not editor.give(entered) { return }
  toasts.show(
    "Pasted {lines.size.with_noun("line", "lines")} by name. Filled {columns_of(entered)}."
  )
}

// As in "the Price and Weight columns".
fn columns_of(entered: [Answer]) -> Text {
  var labels = Set.of(entered.map(answer => Text(answer.field.label))).keys()
  last = labels.pop() else panic("something was entered")
  if labels.is_empty() { "the {last} column" } else { "the {labels.join(", ")} and {last} columns" }
}

// The grid reports a cell only if its text changes, but a value that's entered has to become the
// variant's own even if it's the one that was inherited. No value's text ends in a space, and
// `editor.give` trims this one off.
fn as_changed(text: Str) -> Text { "{text} " }

view CellEditor(cursor: grid.cursor<Line>, editing: grid.Editing<Line>) {
  var typed: Text = editing.text.trim()

  <input
    id={cursor.editor_id}
    aria-label="{editing.column.label} for {editing.record.label}"
    autocomplete="off"
    value={edit @typed}
    on.input={cursor.set_text(as_changed(value))}
    on.blur={
      _ = cursor.keep()

      // The page may be closing, so this can't wait.
      give_unsaved()
    }
  />
}

view GridCell(row: Row, column: Str) {
  if Field.from_name(column) is some(field) {
    cell = cell_of(editor.draft, editor.problems, row, field)
    if row.is_offered {
      <span class="value {field.name}">
        <b class="tone-{cell.tone.name}">{cell.text}</b>
        if cell.has_extra { <ExtraMark/> }
        " " <small>{cell.note}</small>
      </span>
    } else {
      <span class="value {field.name} muted">
        {editable_text(row, field)}
        if cell.has_extra { <ExtraMark/> }
      </span>
    }
  } else if column == "status" {
    <span class="status {status_of(row).tone}">{status_of(row).label}</span>
  } else {
    label = editor.options.label(row.variant)
    <span class="variant"><Swatch name={label}/>{label}</span>
  }
}

fn status_of(row: Row) -> Status {
  if not row.is_offered { :withdrawn } else if @faulty.has(row.variant) { :faulty } else { :ready }
}

fn line_of(row: Row) -> Line {
  Line {
    key: scopes.key(row.variant),
    label: editor.options.label(row.variant),
    status: status_of(row).label,
    price: editable_text(row, :price),
    weight: editable_text(row, :weight),
    barcode: editable_text(row, :barcode),
  }
}

fn editable_text(row: Row, field: Field) -> Text {
  match row.outcome(field) {
    :settled(value) => field.write(value)
    // An entry's first key skips `as_changed`, so this space keeps "x" from matching a typed "x".
    :unreadable(bad) => " {bad[0].text}"
    // A sum below zero would be pasted back as an extra, so it's left out. Delete is reported only
    // for a cell that has some text, so one with an extra of its own gets a space.
    :missing | :competing(_) | :out_of_range(_, _) => {
      if editor.draft.answers.given_for(field, row.variant) is none { "" } else { " " }
    }
  }
}

fn Line.text_of(self, field: Field) -> Str {
  match field {
    :price => @price
    :weight => @weight
    :barcode => @barcode
  }
}

var unsaved: List<Answer> = []

// A paste is reported twice. Waiting for its event to end keeps the lines where they were until
// then, and makes it one change, which one Undo takes back.
action save(edits: List<grid.Edit<Line>>) {
  overlap if running

  for edited in edits {
    scope = @rows_by_key[edited.before.key].variant
    for field in edited.fields.filter_map(name => Field.from_name(name)) {
      @unsaved.push(Answer { field, scope, text: edited.after.text_of(field) })
    }
  }

  await sleep(0ms)
  give_unsaved()
}

fn give_unsaved() { editor.give(replace(edit @unsaved, [])) }
