import icons { Icon }
import ../editor
import ./problem_card { ProblemCard }
import ./product_card { TitleField }
import ./split_question { SplitQuestion }

pub view ProblemList() {
  // In the order of their first variants, the cards would trade places as they were being mended.
  live in_order = editor.problems.sorted_by(problem => problem.cause.sort_key())

  <div class="stack" tabindex="-1">
    <SplitQuestion/>
    if editor.lacks_title {
      <section class="panel problem">
        <h2>"The listing has no title"</h2>
        <TitleField/>
      </section>
    }
    if editor.offers_nothing {
      <section class="panel problem">
        <h2>"No variant is offered"</h2>
        <div>
          <button on.click={editor.change(it => it.offers.set([], true))}>"Offer them all"</button>
        </div>
      </section>
    }
    for problem in @in_order key problem.cause { <ProblemCard problem={problem}/> }
    if editor.problem_count == 0 {
      <section class="panel all-clear" role="status">
        <Icon name={icons.badge_check}/>
        <h2>"Nothing left to fix"</h2>
        <p class="muted">
          "Every offered variant has one price, one weight and a barcode of its own."
        </p>
      </section>
    }
  </div>
}
