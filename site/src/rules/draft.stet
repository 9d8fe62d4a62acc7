// All that the seller has entered. Everything else on the page is worked out from this.
import json { Json }
import ./answers { Answers, state_of }
import ./merging { Report, merge, merging_keeps_states, survives_merge }
import ./offers { Offers }
import ./options { Choice, OptionId, Options, tidy_name, twin_is_a_variant }
import ./scopes { ChoiceId, Scope, Variant, is_twin, is_without }
import ./values { Field }

pub table Picture | label: Str {
  box             | "Something else"
  fan             | "Fan"
  shirt           | "T-shirt"
  kettle          | "Kettle"
}

pub data Draft {
  title: Text = "",
  picture: Picture = :box,
  options: Options = Options(),
  answers: Answers = Answers {},
  offers: Offers = Offers {},
}

pub Draft is Json

// Whether the variant `now` is offered, and has its values and its open questions, just as `was`
// had.
pub spec fn Draft.says_the_same(self, now: [ChoiceId], before: Draft, was: [ChoiceId]) -> Bool {
  @offers.has(now) == before.offers.has(was) and @answers.say_the_same(now, before.answers, was)
}

// Whether each variant that had a choice is the same without it.
pub spec fn Draft.keeps_variants_of(self, id: ChoiceId, before: Draft) -> Bool {
  every was in before.options.variants() {
    every now: Scope {
      if was.has(id) and is_without(now, was, id) { @says_the_same(now, before, was) }
    }
  }
}

// Whether a choice can be taken out of its variants without changing a value or an open question.
pub spec fn Draft.can_take_out(self, id: ChoiceId) -> Bool {
  every variant in @options.variants() {
    every field: Field {
      if variant.has(id) { survives_merge(@answers, id, field, variant) }
    }
  }
}

// A value or an open question that would be changed by taking out one of its variant's choices.
pub data Obstacle { variant: Variant, field: Field }

// A removal was refused, because `obstacles_to` this choice found some.
pub data Undecided { choice: ChoiceId }

// A withdrawn variant counts, since it may be offered again.
pub fn Draft.obstacles_to(self, id: ChoiceId) -> List<Obstacle> {
  claim result.is_empty() == @can_take_out(id)
  claim every it: Obstacle {
    result.has(it)
      == (@options.variants().has(it.variant)
        and it.variant.has(id)
        and not survives_merge(@answers, id, it.field, it.variant))
  }

  var found = List<Obstacle>()
  (variants, merged) = (@options.variants(), merge(@answers, id).answers)
  for at, variant in variants {
    invariant every it: Obstacle {
      found.has(it)
        == (variants[..at].has(it.variant)
          and it.variant.has(id)
          and not survives_merge(@answers, id, it.field, it.variant))
    }

    if variant.has(id) { found += @obstacles_in(variant, merged) }
  }

  found
}

fn Draft.obstacles_in(self, variant: Variant, merged: Answers) -> List<Obstacle> {
  claim every it: Obstacle {
    result.has(it)
      == (it.variant == variant
        and state_of(merged.standing(it.field, variant))
          != state_of(@answers.standing(it.field, variant)))
  }

  Field.all
    .filter(
      field => state_of(merged.standing(field, variant))
        != state_of(@answers.standing(field, variant))
    )
    .map(field => Obstacle { variant, field })
}

// Adds a choice that sells just like another. Each new variant has a twin, which has the original
// in place of the new choice.
pub fn Draft.duplicate_choice(edit self, original: ChoiceId, typed: Str) -> ChoiceId {
  claim if fails { identical(self, old self) }

  claim if succeeds {
    @options.are_extended_from(old @options, original, result, tidy_name(typed))
  }

  // Each new variant has a twin.
  claim if succeeds {
    every now in @options.variants() {
      if now.has(result) {
        any was in (old @options).variants() { is_twin(now, was, original, result) }
      }
    }
  } by {
    twin_is_a_variant(old @options, @options, original, result, tidy_name(typed), now)
  }

  // It's offered just when that twin was.
  claim if succeeds {
    every was: Scope {
      every now: Scope {
        if is_twin(now, was, original, result) { @offers.has(now) == (old @offers).has(was) }
      }
    }
  }

  // It has its twin's price and weight, or else the same open question.
  claim if succeeds {
    every was: Scope {
      every now: Scope {
        every field: Field {
          if field != :barcode and is_twin(now, was, original, result) {
            state_of(@answers.standing(field, now)) == state_of((old @answers).standing(field, was))
          }
        }
      }
    }
  }

  // No other variant changes, and no barcode is given a second time.
  claim if succeeds {
    every variant: Scope {
      if not variant.has(result) { @says_the_same(variant, old self, variant) }
    }
  }

  claim every answer in @answers.all { answer.field != :barcode or (old @answers).all.has(answer) }

  added = @options.add_choice_after(original, typed)

  // Nothing checks that a saved draft names only the ids that have been given out.
  @forget(added)
  @answers.duplicate(original, added)
  @offers.duplicate(original, added)
  added
}

// How many answers and withdrawals name a choice.
pub data Mentions { answers: Size, withdrawals: Size }

pub fn Draft.mentions_of(self, id: ChoiceId) -> Mentions {
  Mentions {
    answers: @answers.all.count(answer => answer.scope.has(id)),
    withdrawals: @offers.decisions.count(it => it.scope.has(id) and not it.is_offered),
  }
}

// Removes a choice with all that names it, even if it's its option's last. Returns how many answers
// went.
pub fn Draft.drop_choice(edit self, id: ChoiceId) -> ignorable Size {
  claim result == (old @answers).all.count(answer => answer.scope.has(id))
  claim every choice: Choice {
    @options.choices.has(choice) == ((old @options).choices.has(choice) and choice.id != id)
  }

  claim @answers.all == (old @answers).all.filter(answer => not answer.scope.has(id))
  claim @offers.decisions == (old @offers).decisions.filter(it => not it.scope.has(id))

  // Whatever choices are added later, their variants have nothing that was said about this one.
  claim every variant: Scope {
    if not variant.has(id) { @says_the_same(variant, old self, variant) }
  }

  dropped = @mentions_of(id).answers
  @forget(id)
  @options.remove_choice(id)
  dropped
}

// A choice's variants go, along with their answers. But an option's last choice is in every
// variant, so those stay and keep their values.
pub fn Draft.remove_choice(edit self, id: ChoiceId) -> ignorable Report {
  spec is_last =
    (old @options).choice(id) is some(it) and (old @options).choices_of(it.option).size == 1
  claim fails == (is_last and not (old self).can_take_out(id))
  claim if fails { identical(self, old self) }
  claim if succeeds and is_last { @keeps_variants_of(id, old self) }
  claim if not is_last {
    every variant: Scope {
      if not variant.has(id) { @says_the_same(variant, old self, variant) }
    }
  }

  choice = @options.choice(id) else return Report {}
  var report = Report {}
  if @options.choices_of(choice.option).size == 1 { report = @take_out(id) } else { @forget(id) }
  @options.remove_choice(id)
  report
}

// Variants that differ only in this option would merge, so the seller says whose values are kept.
pub fn Draft.remove_option(edit self, id: OptionId, kept: ChoiceId?) -> ignorable Report {
  claim fails == (kept is some(last) and not (old self).can_take_out(last))
  claim if fails { identical(self, old self) }
  claim if succeeds and kept is some(last) and (old @options).has_choice(id, last) {
    @keeps_variants_of(last, old self)
  }

  removed = @options.choices_of(id)
  report = if kept is some(last) { @take_out(last) } else { Report {} }
  spec merged = self
  @forget_each(removed)
  spec last = kept else ChoiceId(0)
  prove every was in (old @options).variants() {
    every now: Scope {
      if kept == last
          and (old @options).has_choice(id, last)
          and was.has(last)
          and is_without(now, was, last) {
        @says_the_same(now, old self, was)
      }
    }
  } by {
    prove every choice in removed { not now.has(choice.id) }
    sameness_carries_over(old self, merged, self, was, now)
  }

  @options.remove_option(id)
  report
}

// Takes a choice out of its variants, unless that would change a value or an open question.
fn Draft.take_out(edit self, id: ChoiceId) -> Report {
  claim succeeds == (old self).can_take_out(id)
  claim if fails { identical(self, old self) } else { @keeps_variants_of(id, old self) }

  if not @obstacles_to(id).is_empty() { fail Undecided { choice: id } }
  merged = merge(@answers, id)
  @answers = merged.answers
  @offers.take_out(id)
  prove every was in @options.variants() {
    every now: Scope {
      if was.has(id) and is_without(now, was, id) {
        @answers.say_the_same(now, (old self).answers, was)
      }
    }
  } by {
    merging_keeps_states((old self).answers, @answers, id, was, now)
  }

  merged.report
}

fn Draft.forget(edit self, id: ChoiceId) {
  claim every variant: Scope {
    if not variant.has(id) { @says_the_same(variant, old self, variant) }
  }

  @answers.forget(id)
  @offers.forget(id)
}

fn Draft.forget_each(edit self, choices: [Choice]) {
  claim every variant: Scope {
    if every choice in choices { not variant.has(choice.id) } {
      @says_the_same(variant, old self, variant)
    }
  }

  for choice in choices { @forget(choice.id) }
}

proof fn sameness_carries_over(first: Draft, second: Draft, third: Draft, was: Scope, now: Scope) {
  require second.says_the_same(now, first, was) and third.says_the_same(now, second, now)
  claim third.says_the_same(now, first, was)
}

// Returns the scopes of several choices that have an answer, in the order of those choices.
pub fn Draft.answered_combinations(self, field: Field) -> List<Scope> {
  found = @answers.all.filter(answer => answer.field == field and answer.scope.size > 1)
  order = @options.groups().flatten()
  found
    .map(answer => answer.scope)
    .sorted_by(scope => scope.filter_map(id => order.find(id)).sorted())
}
