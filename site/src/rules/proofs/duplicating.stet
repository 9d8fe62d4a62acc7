// Why a duplicate's variants are like their twins, and the others stay as they were.
part of answers

spec fn Answers.is_silent_on(self, id: ChoiceId) -> Bool {
  every answer in @all { not answer.scope.has(id) }
}

spec fn with_copies(all: [Answer], original: ChoiceId, added: ChoiceId) -> [Answer] {
  all.flat_map(answer => answer.with_copy(original, added))
}

// No copy applies to a variant that lacks the new choice.
proof fn copies_miss_others(
  all: [Answer],
  original: ChoiceId,
  added: ChoiceId,
  field: Field,
  variant: [ChoiceId],
) {
  require not variant.has(added)
  claim identical(
    with_copies(all, original, added).filter(it => it.applies_to(field, variant)),
    all.filter(it => it.applies_to(field, variant)),
  )

  last = all.last() else return
  earlier = all[..all.size - 1]
  copies_miss_others(earlier, original, added, field, variant)
  filter_join(
    with_copies(earlier, original, added),
    last.with_copy(original, added),
    it => it.applies_to(field, variant),
  )
}

// What applies to a new variant is what applied to its twin, with the choices swapped.
proof fn copies_reach_twins(
  all: [Answer],
  original: ChoiceId,
  added: ChoiceId,
  field: Field,
  now: [ChoiceId],
  was: [ChoiceId],
) {
  require field != :barcode and is_twin(now, was, original, added)
  require every it in all { not it.scope.has(added) }
  claim identical(
    with_copies(all, original, added).filter(it => it.applies_to(field, now)),
    all.filter(it => it.applies_to(field, was)).map(it => it.swapped(original, added)),
  )

  last = all.last() else return
  earlier = all[..all.size - 1]
  copies_reach_twins(earlier, original, added, field, now, was)
  filter_join(
    with_copies(earlier, original, added),
    last.with_copy(original, added),
    it => it.applies_to(field, now),
  )
}

proof fn filter_of_swapped(
  answers: [Answer],
  original: ChoiceId,
  added: ChoiceId,
  after: fn(Answer) -> Bool,
  before: fn(Answer) -> Bool,
) {
  require every it in answers { before(it) == after(it.swapped(original, added)) }
  claim identical(
    answers.map(it => it.swapped(original, added)).filter(after),
    answers.filter(before).map(it => it.swapped(original, added)),
  )

  if answers.size > 0 {
    filter_of_swapped(answers[..answers.size - 1], original, added, after, before)
  }
}

// One copy beats another just when its original does.
proof fn copies_stand(
  before: Answers,
  after: Answers,
  original: ChoiceId,
  added: ChoiceId,
  field: Field,
  now: [ChoiceId],
  was: [ChoiceId],
) {
  require field != :barcode and is_twin(now, was, original, added) and before.is_silent_on(added)
  require identical(after.all[..], with_copies(before.all, original, added))
  claim identical(
    after.standing(field, now),
    before.standing(field, was).map(it => it.swapped(original, added)),
  )

  copies_reach_twins(before.all, original, added, field, now, was)
  originals = before.applying_to(field, was)
  copies = after.applying_to(field, now)
  prove every a in originals {
    every b in originals {
      a.swapped(original, added).beats(b.swapped(original, added)) == a.beats(b)
    }
  }

  filter_of_swapped(
    originals,
    original,
    added,
    it => not copies.any(other => other.beats(it)),
    it => not originals.any(other => other.beats(it)),
  )
}

// Whether the two differ only in their scopes.
spec fn read_alike(a: [Answer], b: [Answer]) -> Bool {
  a.size == b.size and every i in 0..a.size {
    a[i].field == b[i].field and a[i].text == b[i].text and a[i].reading() == b[i].reading()
  }
}

proof fn total_carries_over(a: [Answer], b: [Answer]) {
  require read_alike(a, b) and a.sum(it => it.adds() else 0) == b.sum(it => it.adds() else 0)
  claim if outcome_of(a).total() is some(total) { outcome_of(b).total() == total }
  claim if outcome_of(a) is :missing { outcome_of(b) is :missing }

  added = a.sum(it => it.adds() else 0)
  if outcome_of(a).total() is some(total) {
    prove every i in 0..a.size { a[i].agrees_with(total - added) }
    prove every it in b { it.agrees_with(total - added) }
    prove any it in b { not it.is_extra() }
  }
}

// A state depends on the texts that stand, and not on whose they are.
proof fn swapping_keeps_state(
  standing: [Answer],
  copies: [Answer],
  original: ChoiceId,
  added: ChoiceId,
) {
  require identical(copies, standing.map(it => it.swapped(original, added)))
  claim state_of(copies) == state_of(standing)

  prove read_alike(copies, standing) and read_alike(standing, copies)
  prove copies.sum(it => it.adds() else 0) == standing.sum(it => it.adds() else 0)
  prove sum_of_extras(copies) == sum_of_extras(standing)

  total_carries_over(standing, copies)
  total_carries_over(copies, standing)
  filter_of_swapped(
    standing,
    original,
    added,
    it => it.reading() is not :extra(_),
    it => it.reading() is not :extra(_),
  )
  extras = sum_of_extras(standing)
  open = standing.filter(it => it.reading() is not :extra(_))
  open_copies = copies.filter(it => it.reading() is not :extra(_))
  prove read_alike(open, open_copies)
  prove every i, it in open {
    candidate_of(it, extras) == candidate_of(open_copies[i], extras)
  }

  prove open.map(it => candidate_of(it, extras)) == open_copies.map(it => candidate_of(it, extras))
}
