// Every variant as a line of a spreadsheet. What's typed or pasted here is that variant's own
// answer.
import browser
import extra/data_table
import extra/data_table/clipboard_text
import extra/data_table/grid
import widgets/toasts
import ../editor
import ../navigation
import ../rules/cells { cell_of }
import ../rules/pasting { Directory }
import ../rules/rows { Row }
import ../rules/scopes
import ../rules/values { Field }
import ./extra_mark { ExtraMark }
import ./grid_entries { CellEditor, Line, cell_text }
import ./more_below { MoreBelow }
import ./swatch { Swatch }

table Status | label: Str      | tone: Literal {
  ready      | "Ready"         | "success"
  faulty     | "Has a problem" | "danger"
  withdrawn  | "Not offered"   | "muted"
}

// Prices have the longest notes, so they get all the room that's left.
table width_of(field: Field) -> data_table.Width? {
  :price   => none
  :weight  => 260
  :barcode => 220
}

live rows_by_key = Map.of(editor.rows, row => (scopes.key(row.variant), row))
live faulty = Set.of(editor.problems.flat_map(problem => problem.variants))

pub view VariantGrid() {
  var refusal: Text? = none
  live lines = editor.rows.map(row => line_of(row))
  live columns = [data_table.column("label", "Variant", width: 220)]
    + Field.all.map(
      field => data_table.column(field.name, field.label, sortable: false, width: width_of(field))
    )
    + [data_table.column("status", "Status", filter: true, width: 140)]
  live table =
    data_table.table(@lines, line => line.key, @columns, is_paged: false, selectable: true)
  live cursor = grid.cursor(
    @table,
    can_edit: (_, column) => Field.from_name(column) is not none,
    on.edit: save(value),
    on.open: navigation.open_variant(@rows_by_key[value.key].variant),
  )

  fn offer_ticked(is_offered: Bool) {
    variants = @table.selected_rows().map(line => @rows_by_key[line.key].variant)
    editor.change(it => {
      for variant in variants { it.offers.set(variant, is_offered) }
    })

    @table.clear_selection()
  }

  // The grid's own paste knows nothing of names or of marks, so it mustn't hear the event.
  fn take_paste(event: ClipboardEvent) {
    @refusal = none
    if @cursor.editing is not none { return }
    event.prevent_default()
    event.stop_propagation()
    text = event.clipboard_data?.get_data("text/plain") else ""
    if @cursor.block?.left == 0 {
      paste_by_name(text) catch refused { @refusal = refused.explain() }
    } else if not text.is_empty() {
      @cursor.paste(grid_entries.marked_paste(text))
    }
  }

  fn paste_by_name(text: Str) {
    @cursor.cancel()  // This clears what the grid last said, such as "Changed 2 cells".
    if text.is_empty() { return }
    shown = @table.visible_columns.map(column => Field.from_name(column.field))
    named = pasting.named_lines(clipboard_text.read(text), shown)
    entered = pasting.answers_in(named, Directory(editor.options))
    if editor.give(entered) { toasts.show(pasting.summary(named, entered)) }
  }

  <section class="panel">
    <hgroup>
      <h2>"Every variant"</h2>
      <p>
        "Type over a cell to make an exception, or paste from a spreadsheet. Delete takes a variant's own answer away."
      </p>
      <p>
        "A paste that starts in the Variant column goes by the names there, even to variants that are hidden. "
        "One that starts in another column goes by position."
      </p>
    </hgroup>
    if @refusal is some(reason) { <p class="alert warning" role="alert">{reason}</p> }
    <data_table.Toolbar table={@table}>
      <button disabled={@table.selected.is_empty()} on.click={offer_ticked(true)}>
        "Offer ticked"
      </button>
      <button disabled={@table.selected.is_empty()} on.click={offer_ticked(false)}>
        "Withdraw ticked"
      </button>
    </data_table.Toolbar>
    <MoreBelow>
      <grid.Grid
        class="sheet"
        table={@table}
        cursor={@cursor}
        label="Every variant"
        on.mount={element.on_paste(event => take_paste(event), capture: true)}
      >
        view cell(line, column) {
          if @rows_by_key.get(line.key) is some(row) { <GridCell row={row} column={column}/> }
        }
        view editor(editing) { <CellEditor cursor={@cursor} editing={editing}/> }
      </grid.Grid>
    </MoreBelow>
    <data_table.Footer table={@table}/>
  </section>
}

fn save(edits: [grid.Edit<Line>]) {
  editor.give(edits.flat_map(it => grid_entries.answers_in(it, @rows_by_key[it.before.key])))
}

view GridCell(row: Row, column: Str) {
  if Field.from_name(column) is some(field) {
    cell = cell_of(editor.draft, editor.problems, row, field)
    if row.is_offered {
      <span class="value {field.name}">
        <b class="tone-{cell.tone.name}">{cell.text}</b>
        if cell.has_extra { <ExtraMark/> }
        " " <small>{cell.note}</small>
      </span>
    } else {
      <span class="value {field.name} muted">
        {cell_text(row, field)}
        if cell.has_extra { <ExtraMark/> }
      </span>
    }
  } else if column == "status" {
    <span class="status {status_of(row).tone}">{status_of(row).label}</span>
  } else {
    label = editor.options.label(row.variant)
    <span class="variant"><Swatch name={label}/>{label}</span>
  }
}

fn status_of(row: Row) -> Status {
  if not row.is_offered { :withdrawn } else if @faulty.has(row.variant) { :faulty } else { :ready }
}

fn line_of(row: Row) -> Line {
  Line {
    key: scopes.key(row.variant),
    label: editor.options.label(row.variant),
    status: status_of(row).label,
    price: cell_text(row, :price),
    weight: cell_text(row, :weight),
    barcode: cell_text(row, :barcode),
  }
}
