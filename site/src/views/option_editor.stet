import icons { Icon }
import extra/sortable { Sortable }
import widgets/dialog
import widgets/toasts
import ../editor
import ../rules/draft { Draft }
import ../rules/options { Choice, Option, Refusal }
import ../rules/scopes { ChoiceId }
import ./swatch { Swatch }

pub view OptionEditor(option: Option) {
  var is_removing = false
  live choices = editor.options.choices_of(option.id)

  fn remove(kept: ChoiceId) {
    @is_removing = false
    editor.attempt(it => it.remove_option(option.id, kept))
  }

  fn remove_unasked() {
    kept = @choices.first()?.id
    remove_and_tell(option.name, true, it => it.remove_option(option.id, kept))
  }

  <div class="option">
    <input
      class="name"
      aria-label="Rename option {option.name}"
      value={option.name}
      on.change={editor.rearrange(:rename_option(option.id, value))}
    />
    <div class="choices">
      if not @choices.is_empty() {
        <Sortable
          items={@choices}
          id={choice => choice.id}
          name={choice => choice.name}
          label="{option.name} choices"
          flow={:across}
          by_handle_only={true}
          on.move={editor.rearrange(:move_choice(value.id, value.before))}
        >
          view row(choice) { <ChoiceEditor choice={choice}/> }
        </Sortable>
      }
      <NewChoices option={option}/>
    </div>
    <button
      class="ghost icon"
      aria-label="Remove option {option.name}"
      data-tip="Remove this option"
      on.click={if @choices.size > 1 { @is_removing = true } else { remove_unasked() }}
    >
      <Icon name={icons.trash_2}/>
    </button>
  </div>
  if @is_removing {
    <WhichToKeep
      option={option}
      choices={@choices}
      on.keep={remove(value)}
      on.close={@is_removing = false}
    />
  }
}

view ChoiceEditor(choice: Choice) {
  <span class="choice">
    <Swatch name={choice.name}/>
    <input
      aria-label="Rename {choice.name}"
      value={choice.name}
      on.change={editor.rearrange(:rename_choice(choice.id, value))}
    />
    <button
      class="ghost icon small"
      aria-label="Remove {choice.name}"
      on.click={remove_choice(choice)}
    >
      <Icon name={icons.x}/>
    </button>
  </span>
}

fn remove_choice(choice: Choice) {
  is_last = editor.options.choices_of(choice.option).size == 1
  remove_and_tell(choice.name, is_last, it => it.remove_choice(choice.id))
}

// An option's last choice leaves its answers behind, so any that go are the wider ones.
fn remove_and_tell(name: Str, is_last_choice: Bool, remove: fn(edit Draft) fails Refusal) {
  count = editor.draft.answers.all.size
  if not editor.attempt(remove) { return }
  lost = count - editor.draft.answers.all.size
  if lost == 0 { return }
  news = if is_last_choice {
    "Removed {name}. Its answers stay, in place of {lost} that they overrode."
  } else {
    "Removed {name} and its {lost.with_noun("answer", "answers")}."
  }

  toasts.show("{news} You can undo this.")
}

view NewChoices(option: Option) {
  var typed = ""

  fn add() {
    if @typed.is_empty() { return }
    names = options.split_names(@typed)
    is_added = editor.attempt(it => {
      for name in names { _ = it.options.add_choice(option.id, name) }
    })

    if is_added { @typed = "" }
  }

  // Leaving the field adds its names just as Enter does, so they aren't lost on the way to Next.
  // on.change wouldn't do, since a refused list may be tried again as it is.
  <input
    class="new"
    id="new-choice-{Int(option.id)}"
    aria-label="New {option.name} choices"
    placeholder="+ Add: one, two…"
    enterkeyhint="done"
    value={edit @typed}
    on.keydown.enter={add()}
    on.blur={add()}
  />
}

view WhichToKeep(option: Option, choices: [Choice], on.keep: ChoiceId, on.close) {
  <dialog.Dialog aria-label="Remove {option.name}" on.close={on.close()}>
    <div class="stack">
      <h2>"Remove {option.name}?"</h2>
      <p>
        "Variants that differ only in {option.name} will become one. Whose prices, weights and barcodes should they keep?"
      </p>
      <div class="row">
        for choice in choices {
          <button on.click={on.keep(choice.id)}>"Keep {choice.name}"</button>
        }
        <button class="ghost end" autofocus on.click={on.close()}>"Cancel"</button>
      </div>
    </div>
  </dialog.Dialog>
}
