import icons { Icon }
import widgets/dialog
import widgets/toasts
import ../editor
import ../rules/options { Choice }

// The question goes with its choice, should another tab remove that.
pub view DuplicateButton(choice: Choice) {
  var is_asking = false

  <button
    class="ghost icon small"
    aria-label="Duplicate {choice.name}"
    data-tip="Duplicate"
    on.click={@is_asking = true}
  >
    <Icon name={icons.copy_plus}/>
  </button>
  if @is_asking {
    <NameQuestion original={choice} on.close={@is_asking = false}/>
  }
}

view NameQuestion(original: Choice, on.close) {
  var typed = ""
  var refusal: Text? = none

  fn duplicate() {
    before = editor.rows.size
    is_done = editor.change(it => { _ = it.duplicate_choice(original.id, @typed) }) catch refused {
      @refusal = refused.explain()
      Window.focus("duplicate-name")
      return
    }

    if is_done {
      tell(original.name, options.tidy_name(@typed), editor.rows.size - before)
    }

    on.close()
  }

  <dialog.Dialog aria-label="Add a choice like {original.name}" on.close={on.close()}>
    <form on.submit={duplicate()}>
      <h2>"Add a choice like {original.name}"</h2>
      <p>
        "Its variants start with the same prices, weights and withdrawals. Barcodes aren't copied."
      </p>
      <label>
        "Name of the new choice"
        <input
          id="duplicate-name"
          autofocus
          autocomplete="off"
          aria-invalid={@refusal is not none}
          value={edit @typed}
          on.input={@refusal = none}
        />
      </label>
      if @refusal is some(reason) { <p class="alert warning" role="alert">{reason}</p> }
      <div class="row">
        <button class="primary">"Duplicate"</button>
        <button type="button" class="ghost end" on.click={on.close()}>"Cancel"</button>
      </div>
    </form>
  </dialog.Dialog>
}

fn tell(original: Str, name: Str, added: Int) {
  count = added.with_noun("variant was", "variants were")
  toasts.show(
    "Duplicated {original} as {name}. {count} added. Barcodes aren't copied. You can undo this."
  )
}
