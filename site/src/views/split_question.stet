import ../editor
import ../rules/fixes

pub view SplitQuestion() {
  live found = fixes.find_split(editor.draft, editor.problems)

  split = @found else return

  <section class="panel tone-shared split-question">
    <h2>"Which {split.option.name} were your barcodes for?"</h2>
    <p>
      "{split.barcodes.size.with_noun("barcode covers", "barcodes cover")} more than one {split.option.name}. "
      "Pick the one that keeps them. The rest will need their own."
    </p>
    <div class="row">
      for choice in editor.options.choices_of(split.option.id) {
        <button
          class="primary"
          aria-label="They're for {choice.name}"
          on.click={editor.change(it => fixes.assign_split(edit it, split, choice))}
        >
          {choice.name}
        </button>
      }
    </div>
  </section>
}
