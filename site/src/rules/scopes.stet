// Variants, and groups of them, are known only by the ids of their choices. No name or position
// comes into it, which is why renaming or reordering can't move a value to another variant.

// One choice of one option, such as the "Blue" of "Color".
pub type ChoiceId = distinct Int

// The variants that have all of these choices. The empty scope is every variant.
pub type Scope = List<ChoiceId>

// One choice from each option.
pub type Variant = List<ChoiceId>

// Whether all that's in `inner`, which may be a single variant, is in `outer` too.
pub fn covers(outer: [ChoiceId], inner: [ChoiceId]) -> Bool {
  claim result == every id in outer { inner.has(id) }

  outer.all(id => inner.has(id))
}

pub fn is_same(a: [ChoiceId], b: [ChoiceId]) -> Bool {
  claim result == every id: ChoiceId { a.has(id) == b.has(id) }

  covers(a, b) and covers(b, a)
}

pub fn is_narrower(inner: [ChoiceId], outer: [ChoiceId]) -> Bool {
  claim result
    == ((every id in outer { inner.has(id) }) and (any id in inner { not outer.has(id) }))

  covers(outer, inner) and not covers(inner, outer)
}

// Whether `now` is `was` without the choice `removed`.
pub spec fn is_without(now: [ChoiceId], was: [ChoiceId], removed: ChoiceId) -> Bool {
  every id: ChoiceId { now.has(id) == (was.has(id) and id != removed) }
}

pub fn without(scope: [ChoiceId], removed: ChoiceId) -> Scope {
  claim is_without(result, scope, removed)

  scope.filter(id => id != removed)
}

// Whether `was` has the choice `original` where `now` has `added`, and they're otherwise the same.
pub spec fn is_twin(now: [ChoiceId], was: [ChoiceId], original: ChoiceId, added: ChoiceId) -> Bool {
  was.has(original) and not was.has(added) and every id: ChoiceId {
    now.has(id) == (id == added or (was.has(id) and id != original))
  }
}

pub fn swapped(scope: [ChoiceId], from: ChoiceId, to: ChoiceId) -> Scope {
  claim every id: ChoiceId {
    result.has(id) == ((id == to and scope.has(from)) or (id != from and scope.has(id)))
  }

  scope.map(id => if id == from { to } else { id })
}

// A text that tells scopes apart, whatever order their choices are in.
pub fn key(scope: [ChoiceId]) -> Text {
  scope.map(id => Int(id)).sorted().map(id => "{id}").join("-")
}

pub spec fn takes_one_from_each(variant: [ChoiceId], groups: [List<ChoiceId>]) -> Bool {
  variant.size == groups.size and every i in 0..groups.size { groups[i].has(variant[i]) }
}

// Returns every way to take one choice from each group, with the first group changing slowest.
pub fn combinations(groups: [List<ChoiceId>]) -> List<Variant> {
  claim every variant in result { takes_one_from_each(variant, groups) }
  claim every variant: Variant {
    if takes_one_from_each(variant, groups) { result.has(variant) }
  }

  claim if every group in groups { group.all_distinct(id => id) } { result.all_distinct(it => it) }

  last = groups.last() else return [[]]
  earlier = groups[..groups.size - 1]
  starts = combinations(earlier)
  found = extend_each(starts, last)
  prove every variant: Variant {
    if takes_one_from_each(variant, groups) { found.has(variant) }
  } by {
    prove takes_one_from_each(variant[..earlier.size], earlier)
  }

  found
}

fn extend_each(starts: [Variant], ends: [ChoiceId]) -> List<Variant> {
  claim every start in starts {
    every id in ends { result.has(start + [id]) }
  }

  claim if starts.all_distinct(it => it) and ends.all_distinct(id => id) {
    result.all_distinct(it => it)
  }

  proof extensions_differ(starts, ends)
  starts.flat_map(start => ends.map(id => start + [id]))
}

proof fn extensions_differ(starts: [Variant], ends: [ChoiceId]) {
  claim if starts.all_distinct(it => it) and ends.all_distinct(id => id) {
    starts.flat_map(start => ends.map(id => start + [id])).all_distinct(it => it)
  }

  last = starts.last() else return
  earlier = starts[..starts.size - 1]
  extensions_differ(earlier, ends)
  before = earlier.flat_map(start => ends.map(id => start + [id]))
  after = ends.map(id => last + [id])
  prove starts.flat_map(start => ends.map(id => start + [id])) == before + after
  prove every variant in before { earlier.has(variant[..variant.size - 1]) }
  prove every i, variant in after {
    variant[..variant.size - 1] == last and variant[last.size] == ends[i]
  }
}
