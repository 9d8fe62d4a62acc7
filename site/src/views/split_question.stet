import widgets/toasts
import ../editor
import ../rules/answers { Answer }
import ../rules/barcode_fixes
import ../rules/options { Choice }

pub view SplitQuestion() {
  live found = barcode_fixes.find_split(editor.draft, editor.problems)

  split = @found else return

  <section class="panel tone-shared split-question">
    <h2>"Which {split.option.name} were your barcodes for?"</h2>
    <p>
      "{split.barcode_count.with_noun("barcode covers", "barcodes cover")} more than one {split.option.name}. "
      "Pick the one that keeps them. The rest will need their own."
    </p>
    <div class="row">
      for choice in editor.options.choices_of(split.option.id) {
        <button class="primary" aria-label="They're for {choice.name}" on.click={assign_to(choice)}>
          {choice.name}
        </button>
      }
    </div>
  </section>
}

fn assign_to(choice: Choice) {
  var lost = List<Answer>()
  editor.change(it => lost = barcode_fixes.assign_split(edit it, choice))
  if lost.is_empty() { return }
  kept = if lost.size == 1 { "barcode" } else { "barcodes" }
  dropped = lost.map(it => "{it.text} ({editor.options.label(it.scope)})").join(", ")

  // It stays until it's dismissed, since it may be the seller's only record of them.
  toasts.show(
    "{choice.name} keeps the {kept} that it already had. Dropped {dropped}. You can undo this.",
    duration: 0s,
  )
}
