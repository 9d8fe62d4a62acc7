// All that the seller has entered. Everything else on the page is worked out from this.
import json { Json }
import ./answers { Answers }
import ./offers { Offers }
import ./options { OptionId, Options, Refusal }
import ./scopes { ChoiceId, Scope }
import ./values { Field }

pub table Picture | label: Str {
  box             | "Something else"
  fan             | "Fan"
  shirt           | "T-shirt"
  kettle          | "Kettle"
}

pub data Draft {
  title: Text = "",
  picture: Picture = :box,
  options: Options = Options(),
  answers: Answers = Answers {},
  offers: Offers = Offers {},
}

pub Draft is Json

// A choice's variants go, along with their answers. But an option's last choice is in every
// variant, so those stay and keep their values.
pub fn Draft.remove_choice(edit self, id: ChoiceId) {
  choice = @options.choice(id) else return
  if @options.choices_of(choice.option).size == 1 {
    @refuse_to_decide(id)
    @widen(id)
  } else {
    @forget(id)
  }

  @options.remove_choice(id)
}

// Variants that differ only in this option would merge, so the seller says whose values are kept.
pub fn Draft.remove_option(edit self, id: OptionId, kept: ChoiceId?) {
  if kept is some(last) { @refuse_to_decide(last) }
  for choice in @options.choices_of(id) {
    if choice.id != kept { @forget(choice.id) }
  }

  if kept is some(last) { @widen(last) }
  @options.remove_option(id)
}

// Fails if taking a choice out of its variants would pass over a rival or a bad answer. A withdrawn
// variant counts, since it may be offered again.
fn Draft.refuse_to_decide(self, id: ChoiceId) {
  for variant in @options.variants() {
    if not variant.has(id) { continue }
    if Field.all.first_where(it => @answers.is_decided_by_widening(id, it, variant))
        is some(field) {
      fail Refusal.undecided(field, @options.label(variant), @offers.has(variant))
    }
  }
}

fn Draft.forget(edit self, id: ChoiceId) {
  @answers.forget(id)
  @offers.forget(id)
}

fn Draft.widen(edit self, id: ChoiceId) {
  @answers.widen(id)
  @offers.widen(id)
}

// Returns the scopes of several choices that have an answer, in the order of those choices.
pub fn Draft.answered_combinations(self, field: Field) -> List<Scope> {
  found = @answers.all.filter(answer => answer.field == field and answer.scope.size > 1)
  order = @options.groups().flatten()
  found
    .map(answer => answer.scope)
    .sorted_by(scope => scope.filter_map(id => order.find(id)).sorted())
}
