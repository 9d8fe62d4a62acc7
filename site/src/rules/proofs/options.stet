// Why multiplying the groups of choices gives each combination once.
part of options

// Whether `groups` has the choices of the options in `used`, and those are all that have any.
spec fn Options.is_grouped_as(self, used: [Option], groups: [List<ChoiceId>]) -> Bool {
  used.size == groups.size
    and used.all_distinct(option => option.id)
    and (every option in used {
      @all.has(option) and any choice in @choices { choice.option == option.id }
    })
    and (every option in @all {
      every choice in @choices { choice.option != option.id or used.has(option) }
    })
    and every i, group in groups {
      every id: ChoiceId { group.has(id) == @has_choice(used[i].id, id) }
    }
}

proof fn groups_multiply(
  options: Options,
  used: [Option],
  groups: [List<ChoiceId>],
  found: [Variant],
) {
  require options.is_grouped_as(used, groups) and found.all_distinct(it => it)
  require every variant in found { scopes.takes_one_from_each(variant, groups) }
  require every variant: Variant {
    if scopes.takes_one_from_each(variant, groups) { found.has(variant) }
  }

  claim every ids: Scope {
    if options.is_combination(ids) {
      any variant in found { is_same(variant, ids) }
    }
  } by {
    combination_is_found(options, used, groups, ids)
  }

  claim every j in 0..found.size {
    every i in 0..j { not is_same(found[i], found[j]) }
  } by {
    order_is_fixed(options, used, groups, found[i], found[j])
  }
}

spec fn in_group_order(ids: [ChoiceId], groups: [List<ChoiceId>]) -> [ChoiceId] {
  groups.map(group => group.first_where(id => ids.has(id)) else ChoiceId(0))
}

proof fn combination_is_found(
  options: Options,
  used: [Option],
  groups: [List<ChoiceId>],
  ids: [ChoiceId],
) {
  require options.is_grouped_as(used, groups) and options.is_combination(ids)
  claim scopes.takes_one_from_each(in_group_order(ids, groups), groups)
  claim every id: ChoiceId { in_group_order(ids, groups).has(id) == ids.has(id) }

  variant = in_group_order(ids, groups)
  prove every i, group in groups {
    any id in ids { group.has(id) }
  } by {
    prove options.has_option(used[i].id)
  }

  prove every i, group in groups { group.has(variant[i]) and ids.has(variant[i]) }
  prove every i, option in used {
    every id in ids {
      if options.has_choice(option.id, id) { variant[i] == id }
    }
  }
}

// A choice is in just one group, so it has the same place in every variant.
proof fn order_is_fixed(
  options: Options,
  used: [Option],
  groups: [List<ChoiceId>],
  a: Variant,
  b: Variant,
) {
  require options.is_grouped_as(used, groups)
  require scopes.takes_one_from_each(a, groups) and scopes.takes_one_from_each(b, groups)
  claim if is_same(a, b) { a == b }
}

// Putting the original back in place of a duplicate gives one of the variants that there were.
pub proof fn twin_is_a_variant(
  before: Options,
  after: Options,
  original: ChoiceId,
  added: ChoiceId,
  name: Text,
  now: Variant,
) {
  require after.are_extended_from(before, original, added, name)
  require after.is_combination(now) and now.has(added)
  claim any was in before.variants() { is_twin(now, was, original, added) }

  twin = scopes.swapped(now, added, original)
  prove is_twin(now, twin, original, added)
  prove before.is_combination(twin)
}
