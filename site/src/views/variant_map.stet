// Every variant at a glance. The first option's choices are the columns, and the combinations of
// the other options are the lines. An option that's by itself runs down the page.
import fields
import extra/data_table
import ../editor
import ../navigation
import ../rules/cells { Tone, cell_of }
import ../rules/rows { Row }
import ../rules/scopes
import ../rules/values { Field }
import ./extra_mark { ExtraMark }
import ./more_below { MoreBelow }
import ./swatch { Swatch }

data Line { key: Text, label: Text, position: Int }
pub Line is fields.Fields

live groups = editor.options.groups()
live options_across = if @groups.size > 1 { 1 } else { 0 }
live across = scopes.combinations(@groups[..@options_across])
live down = scopes.combinations(@groups[@options_across..])

live lines = List.filled_by(@down.size, position => Line {
  key: scopes.key(@down[position]),
  label: editor.options.label(@down[position]),
  position,
})

// A column's field is its position in `across`.
live value_columns = List.filled_by(@across.size, position => {
  scope = @across[position]
  heading = if scope.is_empty() { navigation.field.label } else { editor.options.label(scope) }
  data_table.column("{position}", heading, has_data: false)
})

live columns = if @groups.is_empty() {
  @value_columns
} else {
  heading = editor.options.in_use()[@options_across..].map(option => option.name).join(" · ")
  [data_table.column("label", heading, sortable: false)] + @value_columns
}

pub view VariantMap() {
  live table = data_table.table(@lines, line => line.key, @columns, is_paged: false)
  live offered = editor.rows.count(row => row.is_offered)

  <section class="panel map">
    <header>
      <hgroup>
        <h2>
          if @groups.size > 1 { "{@groups.map(group => "{group.size}").join(" × ")} = " }
          {editor.rows.size.with_noun("variant", "variants")}
        </h2>
        <p>"{@offered} offered. Pick one to edit it."</p>
      </hgroup>
      <div class="segmented" role="group" aria-label="Value shown">
        for field in Field.all {
          <button
            aria-label="Show each {field.name}"
            aria-pressed={field == navigation.field}
            on.click={navigation.show_field(field)}
          >
            {field.label}
          </button>
        }
      </div>
    </header>
    <MoreBelow>
      <data_table.Table class="tiles pin-first" table={@table} label="Variant map" cards={false}>
        view cell(line, column) {
          if column.to_int() is some(position) {
            // The first option changes slowest in the list of variants.
            if editor.rows.get(position * @down.size + line.position) is some(row) {
              <Tile row={row}/>
            }
          } else {
            <span class="line"><Swatch name={line.label}/>{line.label}</span>
          }
        }
      </data_table.Table>
    </MoreBelow>
    <ul class="legend" aria-label="Legend">
      for tone in Tone.all { <li><i class="tone-{tone.name}"></i>{tone.label}</li> }
      if editor.draft.answers.all.any(answer => answer.is_extra()) {
        <li><ExtraMark/><span aria-hidden="true">{extra_mark.meaning}</span></li>
      }
    </ul>
  </section>
}

view Tile(row: Row) {
  live cell = if row.is_offered {
    cell_of(editor.draft, editor.problems, row, navigation.field)
  } else {
    cells.not_offered
  }

  <button
    class="plain tile tone-{@cell.tone.name}"
    class.dimmed={not scopes.covers(navigation.spotlight, row.variant)}
    on.click={navigation.open_variant(row.variant)}
  >
    <span class="sr-only">"{editor.options.label(row.variant)}: "</span>
    <span class="figure">
      <b>{@cell.text}</b>
      if @cell.has_extra { <ExtraMark/> }
    </span>
    if not @cell.note.is_empty() { " " <small>{@cell.note}</small> }
  </button>
}
