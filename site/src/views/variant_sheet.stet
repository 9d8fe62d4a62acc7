// One variant, with every answer that applies to it and a field for an exception of its own.
import icons { Icon }
import widgets/dialog
import ../editor
import ../navigation
import ../rules/cells { cell_of }
import ../rules/rows { Row }
import ../rules/scopes
import ../rules/values { Field }
import ../typing
import ./answer_field { AnswerField }

pub view VariantSheet() {
  opened = navigation.opened else return
  row = editor.rows.first_where(it => scopes.is_same(it.variant, opened)) else return
  label = editor.options.label(row.variant)

  <dialog.Sheet side={:right} aria-label={label} on.close={close()}>
    <div class="stack">
      <div class="row">
        <h2>{label}</h2>
        <button class="ghost icon end" aria-label="Close" on.click={close()}>
          <Icon name={icons.x}/>
        </button>
      </div>
      <label>
        <input
          type="checkbox"
          role="switch"
          checked={row.is_offered}
          on.change={editor.change(it => it.offers.set(row.variant, checked))}
        />
        "Offer this variant"
      </label>
      if not row.is_offered {
        <p class="muted">
          "Buyers can't choose it. Its answers are kept in case you offer it again."
        </p>
      }
      for field in Field.all { <Question row={row} field={field}/> }
    </div>
  </dialog.Sheet>
}

action close() {
  skip if running

  typing.finish()
  await next_draw()
  navigation.close_variant()
}

view Question(row: Row, field: Field) {
  live cell = cell_of(editor.draft, editor.problems, row, field)
  live applying = editor.draft.answers.applying_to(field, row.variant)
    .sorted_by(it => (it.is_extra(), it.scope.size))
  live standing = editor.draft.answers.standing(field, row.variant)

  <section>
    <h3>{field.label} " " <span class="tone-{@cell.tone.name}">{@cell.text}</span></h3>
    <ol class="ladder">
      for answer in @applying key scopes.key(answer.scope) {
        <li>
          <span>{editor.options.label(answer.scope)}</span>
          " "
          if @standing.has(answer) {
            <b>{answer.tidy_text()}</b>
          } else {
            <s>{answer.tidy_text()} <span class="sr-only">" (overridden)"</span></s>
          }
        </li>
      }
      if @standing.any(it => it.is_extra()) and row.outcome(field).total() is some(total) {
        <li class="total"><span>"Total"</span> " " <b>{field.write(total)}</b></li>
      }
    </ol>
    <AnswerField field={field} scope={row.variant}>"For this variant only"</AnswerField>
  </section>
}
