import icons { Icon }
import extra/sortable { Sortable }
import widgets/dialog
import widgets/toasts
import ../editor
import ../navigation
import ../rules/draft { Draft, Mentions, Undecided }
import ../rules/merging { Report }
import ../rules/options { Choice, Option }
import ../rules/scopes { ChoiceId }
import ./duplicate_button { DuplicateButton }
import ./swatch { Swatch }

pub view OptionEditor(option: Option) {
  var is_asking_about_option = false
  var asked_choice: ChoiceId? = none
  live choices = editor.options.choices_of(option.id)

  fn ask_or_remove_option() {
    if @choices.size > 1 {
      @is_asking_about_option = true
    } else {
      kept = @choices.first()?.id
      tell_of_merge(option.name, attempt_removal(it => it.remove_option(option.id, kept)))
    }
  }

  fn remove_option_keeping(kept: ChoiceId) {
    @is_asking_about_option = false
    _ = attempt_removal(it => it.remove_option(option.id, kept))
  }

  fn ask_or_remove_choice(choice: Choice) {
    if @choices.size > 1 {
      drop_choice(choice)
    } else if editor.draft.mentions_of(choice.id) == Mentions { answers: 0, withdrawals: 0 } {
      remove_choice_keeping_answers(choice)
    } else {
      @asked_choice = choice.id
    }
  }

  fn drop_choice(choice: Choice) {
    @asked_choice = none
    tell_of_drop(choice.name, attempt_removal(it => it.drop_choice(choice.id)))
  }

  fn remove_choice_keeping_answers(choice: Choice) {
    @asked_choice = none
    tell_of_merge(choice.name, attempt_removal(it => it.remove_choice(choice.id)))
  }

  <div class="option">
    <input
      class="name"
      aria-label="Rename option {option.name}"
      value={option.name}
      on.change={editor.rearrange(:rename_option(option.id, value))}
    />
    <div class="choices">
      if not @choices.is_empty() {
        <Sortable
          items={@choices}
          id={choice => choice.id}
          name={choice => choice.name}
          label="{option.name} choices"
          flow={:across}
          by_handle_only={true}
          on.move={editor.rearrange(:move_choice(value.id, value.before))}
        >
          view row(choice) {
            <ChoiceEditor choice={choice} on.remove={ask_or_remove_choice(choice)}/>
          }
        </Sortable>
      }
      <NewChoices option={option}/>
    </div>
    <button
      class="ghost icon"
      aria-label="Remove option {option.name}"
      data-tip="Remove this option"
      on.click={ask_or_remove_option()}
    >
      <Icon name={icons.trash_2}/>
    </button>
  </div>
  if @is_asking_about_option {
    <WhichToKeep
      option={option}
      choices={@choices}
      on.keep={remove_option_keeping(value)}
      on.close={@is_asking_about_option = false}
    />
  }

  // Another tab may add a choice meanwhile, and then there would be nothing to keep.
  if @choices is [last] and @asked_choice == last.id {
    <KeepOrDrop
      option={option}
      choice={last}
      on.keep={remove_choice_keeping_answers(last)}
      on.discard={drop_choice(last)}
      on.close={@asked_choice = none}
    />
  }
}

view ChoiceEditor(choice: Choice, on.remove) {
  <span class="choice">
    <Swatch name={choice.name}/>
    <input
      aria-label="Rename {choice.name}"
      value={choice.name}
      on.change={editor.rearrange(:rename_choice(choice.id, value))}
    />
    <DuplicateButton choice={choice}/>
    <button class="ghost icon small" aria-label="Remove {choice.name}" on.click={on.remove()}>
      <Icon name={icons.x}/>
    </button>
  </span>
}

// Returns none if nothing was removed. If that's because it was refused, this shows what's in the
// way.
fn attempt_removal<T: Owned>(remove: fn(edit Draft) -> T fails Undecided) -> T? {
  navigation.show_refusal(none)
  var reported: T? = none
  _ = editor.change(it => reported = remove(edit it)) catch undecided {
    navigation.show_refusal(undecided.choice)
    Window.focus("refusal")
  }

  reported
}

fn tell_of_drop(name: Str, dropped: Size?) {
  if dropped is some(count) and count > 0 {
    toasts.show("Removed {name} and its {count.with_noun("answer", "answers")}. You can undo this.")
  }
}

fn tell_of_merge(name: Str, report: Report?) {
  Report { overridden, had_extras } = report else return
  var news = ""
  if overridden > 0 {
    news += " Its answers stay, in place of {overridden} that they overrode."
  }

  if had_extras { news += " Its extras stay in the totals that had them." }
  if not news.is_empty() { toasts.show("Removed {name}.{news} You can undo this.") }
}

view NewChoices(option: Option) {
  var typed = ""

  fn add() {
    if @typed.is_empty() { return }
    names = options.split_names(@typed)
    is_added = editor.attempt(it => {
      for name in names { _ = it.options.add_choice(option.id, name) }
    })

    if is_added { @typed = "" }
  }

  // Leaving the field adds its names just as Enter does, so they aren't lost on the way to Next.
  // on.change wouldn't do, since a refused list may be tried again as it is.
  <input
    class="new"
    id="new-choice-{Int(option.id)}"
    aria-label="New {option.name} choices"
    placeholder="+ Add: one, two…"
    enterkeyhint="done"
    value={edit @typed}
    on.keydown.enter={add()}
    on.blur={add()}
  />
}

view WhichToKeep(option: Option, choices: [Choice], on.keep: ChoiceId, on.close) {
  <dialog.Dialog aria-label="Remove {option.name}" on.close={on.close()}>
    <div class="stack">
      <h2>"Remove {option.name}?"</h2>
      <p>
        "Variants that differ only in {option.name} will become one. Whose prices, weights and barcodes should they keep?"
      </p>
      <div class="row">
        for choice in choices {
          <button on.click={on.keep(choice.id)}>"Keep {choice.name}"</button>
        }
        <button class="ghost end" autofocus on.click={on.close()}>"Cancel"</button>
      </div>
    </div>
  </dialog.Dialog>
}

view KeepOrDrop(option: Option, choice: Choice, on.keep, on.discard, on.close) {
  <dialog.Dialog aria-label="Remove {choice.name}" on.close={on.close()}>
    <div class="stack">
      <h2>"Remove {choice.name}, the last {option.name}?"</h2>
      <p>
        "{count_mentions(choice)} "
        "If you keep what was said about it, that will apply to any {option.name} that you add later. "
        "If you drop it, a new {option.name} starts afresh."
      </p>
      <div class="row">
        <button on.click={on.keep()}>"Keep"</button>
        <button on.click={on.discard()}>"Drop"</button>
        <button class="ghost end" autofocus on.click={on.close()}>"Cancel"</button>
      </div>
    </div>
  </dialog.Dialog>
}

// As in "4 answers and 1 withdrawal name Navy."
fn count_mentions(choice: Choice) -> Text {
  Mentions { answers, withdrawals } = editor.draft.mentions_of(choice.id)
  var counts = List<Text>()
  if answers > 0 { counts.push(answers.with_noun("answer", "answers")) }
  if withdrawals > 0 {
    counts.push(withdrawals.with_noun("withdrawal", "withdrawals"))
  }

  "{counts.join(" and ")} {if answers + withdrawals == 1 { "names" } else { "name" }} {choice.name}."
}
