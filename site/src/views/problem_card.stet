// One problem, with every variant that it affects and the means to mend it.
import widgets/toasts
import ../editor
import ../navigation
import ../rules/answers { Answer }
import ../rules/barcode_fixes
import ../rules/problems { Problem }
import ../rules/scopes { Variant }
import ../rules/settling { Contest }
import ../rules/values { Field }
import ./answer_field { AnswerField }

pub view ProblemCard(problem: Problem) {
  field = problem.cause.field()

  <section
    class="panel problem"
    class.competing={problem.cause is :blamed(_)}
    on.pointerenter={navigation.show_field(field)}
    on.focusin={navigation.show_field(field)}
  >
    <h2>{headline(problem)}</h2>
    <div class="affected">
      <span class="muted">"Affects {problem.variants.size.with_noun("variant", "variants")}:"</span>
      for variant in problem.variants key scopes.key(variant) {
        <button class="small" on.click={navigation.open_variant(variant)}>
          {editor.options.label(variant)}
          if problem.bad_total_of(variant) is some(sum) {
            " " <b>{field.write(sum)}</b>
          }
        </button>
      }
    </div>
    <div class="remedy"><Remedy problem={problem}/></div>
  </section>
}

fn headline(problem: Problem) -> Text {
  match problem.cause {
    :unreadable(answer) => "{subject(answer)} isn't valid"
    :blamed(answer) => "{subject(answer)} competes with another"
    :shared_barcode(code) => "Barcode {Field.barcode.write(code)} is used more than once"
    :missing(field) => "The {field.name} is missing"
    :out_of_range(field, :zero_or_less) => "The {field.name} comes to zero or less"
    :out_of_range(field, :too_large) => "The {field.name} comes to more than the form can hold"
  }
}

fn subject(answer: Answer) -> Text {
  scope = if answer.scope.is_empty() { "everything" } else { editor.options.label(answer.scope) }
  "The {answer.field.name} for {scope}"
}

view Remedy(problem: Problem) {
  match problem.cause {
    :unreadable(answer) => <Correction answer={answer}/>
    :blamed(answer) => {
      // Settling the contests wouldn't mend a total that's out of range.
      if not problem.bad_totals.is_empty() {
        <Correction answer={answer}/>
      }
      for contest in settling.contests(editor.draft, problem) key contest.rivals {
        <Verdict field={answer.field} contest={contest}/>
      }
      if settling.as_extra(editor.draft, answer) is some(extra) { <ExtraOffer extra={extra}/> }
    }
    :shared_barcode(_) | :out_of_range(_, _) => {
      field = problem.cause.field()
      holders = problem.variants.flat_map(variant => editor.draft.answers.standing(field, variant))
      for answer in Set.of(holders) key answer.scope { <Correction answer={answer}/> }
    }
    :missing(:barcode) => <BarcodeOffer variants={problem.variants}/>
    :missing(field) => <AnswerField field={field} scope={[]}>
      "{field.label} for everything"
    </AnswerField>
  }
}

view Correction(answer: Answer) {
  <AnswerField field={answer.field} scope={answer.scope}>
    {editor.options.label(answer.scope)}
  </AnswerField>
}

view Verdict(field: Field, contest: Contest) {
  var other = ""
  live label = editor.options.label(contest.scope)
  live has_extras = contest.variants.any(
    variant => editor.draft.answers.standing(field, variant).any(answer => answer.is_extra())
  )

  fn settle(text: Str) {
    editor.change(it => settling.settle(edit it, field, contest, field.tidy(text))) catch unfit {
      toasts.show("Nothing was changed. {unfit.explain(field)}", kind: :warning)
    }
  }

  <form on.submit={settle(@other)}>
    <b>
      "Which {field.name} is right for {@label}?"
      if @has_extras { " " <small>"Extras are added to it."</small> }
    </b>
    for rival in contest.rivals key rival.scope {
      <button
        type="button"
        aria-label="Use {rival.text} for {@label}"
        on.click={settle(rival.text)}
      >
        {rival.text} <small>{editor.options.label(rival.scope)}</small>
      </button>
    }
    <input
      aria-label="Another {field.name} for {@label}"
      placeholder="Another {field.name}"
      value={edit @other}
    />
    <button aria-label="Set it for {@label}" disabled={@other.is_blank()}>"Set"</button>
  </form>
}

view ExtraOffer(extra: Answer) {
  label = editor.options.label(extra.scope)

  <div class="offer">
    <p>
      "Or does {label} change the {extra.field.name} by the same amount, whatever else is picked?"
    </p>
    <button on.click={editor.answer(extra.field, extra.scope, extra.text)}>
      "Make {label} an extra of {extra.text}"
    </button>
  </div>
}

view BarcodeOffer(variants: [Variant]) {
  <div class="offer">
    <p>
      "Pick a variant to type its barcode. If the maker gave it none, use an in-store code. "
      "In-store codes are unique only within this listing."
    </p>
    <button on.click={editor.change(it => barcode_fixes.make_barcodes(edit it, variants))}>
      "Make {variants.size.with_noun("in-store code", "in-store codes")}"
    </button>
  </div>
}
