// A product's options, such as size and color, and the choices that each one offers.
import json { Json }
import unicode
import ./names
import ./scopes { ChoiceId, Scope, Variant, is_same, is_twin }

part proofs/options

// Options multiply quickly, and past these limits nobody could check the result.
pub const max_options = 5
pub const max_variants = 250

// The label of the empty scope.
pub const everything = "Everything"

pub type OptionId = distinct Int
pub data Option { key id: OptionId, name: Text }
pub data Choice { key id: ChoiceId, option: OptionId, name: Text }

pub type Refusal = blank_name | name_taken(Text) | too_many_options | too_many_variants

pub fn Refusal.explain(self) -> Text {
  match self {
    :blank_name => "A name can't be blank."
    :name_taken(name) => "“{name}” is already there."
    :too_many_options => "A listing can have up to {max_options} options."
    :too_many_variants => "A listing can have up to {max_variants} variants."
  }
}

// Both lists are in the order that the seller has chosen.
pub type Options {
  pub readonly all: List<Option> = [],
  pub readonly choices: List<Choice> = [],
  next_id: Int = 1,
}
  // An id is never given out twice, so a new choice can't pick up an old one's answers.
  claim every option in @all { Int(option.id) < @next_id }
  claim every choice in @choices { Int(choice.id) < @next_id }
  // No two options have the same id or name.
  // allow(slow-guard): there are at most 5 options.
  claim every j in 0..@all.size {
    every i in 0..j { @all[i].id != @all[j].id and @all[i].name != @all[j].name }
  }
  // Nor do two choices, except that those of different options may share a name.
  // allow(slow-guard): 250 variants have at most 254 choices.
  claim every j in 0..@choices.size {
    every i in 0..j {
      @choices[i].id != @choices[j].id
        and (@choices[i].option != @choices[j].option or @choices[i].name != @choices[j].name)
    }
  }

pub Options is Json

pub fn Options.new() -> Options { Options {} }

pub fn Options.choice(self, id: ChoiceId) -> read Choice? {
  @choices.first_where(choice => choice.id == id)
}

pub fn Options.choices_of(self, option: OptionId) -> List<Choice> {
  @choices.filter(choice => choice.option == option)
}

// An option takes no part in the variants until it has a choice.
pub fn Options.in_use(self) -> List<Option> {
  @all.filter(option => @choices.any(choice => choice.option == option.id))
}

pub spec fn Options.has_option(self, id: OptionId) -> Bool {
  any option in @all { option.id == id }
}

pub spec fn Options.has_choice(self, option: OptionId, id: ChoiceId) -> Bool {
  any choice in @choices { choice.option == option and choice.id == id }
}

// Whether these are the names of a choice's option, and of the choice itself.
pub spec fn Options.has_names(self, id: ChoiceId, option_name: Str, name: Str) -> Bool {
  any choice in @choices {
    choice.id == id
      and choice.name == name
      and any option in @all { option.id == choice.option and option.name == option_name }
  }
}

// Whether a variant has a choice for each option that's in use, in their order.
pub spec fn Options.is_in_order(self, variant: [ChoiceId]) -> Bool {
  variant.size == @in_use().size
    and every k, option in @in_use() { @has_choice(option.id, variant[k]) }
}

// Whether the two differ only in their names and their order.
pub spec fn Options.has_same_choices_as(self, other: Options) -> Bool {
  every option: OptionId {
    @has_option(option) == other.has_option(option)
      and every id: ChoiceId { @has_choice(option, id) == other.has_choice(option, id) }
  }
}

// Whether these are exactly one choice of each option that has any, in whatever order.
pub spec fn Options.is_combination(self, ids: [ChoiceId]) -> Bool {
  are_known = every id in ids {
    any option in @all { @has_choice(option.id, id) }
  }

  are_enough = every choice in @choices {
    if @has_option(choice.option) {
      any id in ids { @has_choice(choice.option, id) }
    }
  }

  are_known and are_enough and every a in @choices {
    every b in @choices {
      if a.option == b.option and ids.has(a.id) and ids.has(b.id) { a.id == b.id }
    }
  }
}

pub fn Options.groups(self) -> List<List<ChoiceId>> {
  // Each option that's in use has a group, with each of its choices once and nothing else.
  claim result.size == @in_use().size
  claim every i, group in result {
    every id: ChoiceId { group.has(id) == @has_choice(@in_use()[i].id, id) }
  }

  claim every group in result { group.all_distinct(id => id) }

  @in_use().map(option => @choices_of(option.id).map(choice => choice.id))
}

pub fn Options.variants(self) -> List<Variant> {
  // These are all the combinations, and none is there twice, even in another order.
  claim every variant in result { @is_combination(variant) and @is_in_order(variant) }
  claim every ids: Scope {
    if @is_combination(ids) {
      any variant in result { is_same(variant, ids) }
    }
  }

  claim every j in 0..result.size {
    every i in 0..j { not is_same(result[i], result[j]) }
  }

  groups = @groups()
  found = scopes.combinations(groups)
  proof groups_multiply(self, @in_use(), groups, found)
  found
}

// Returns a scope's choices in the order of their options.
pub fn Options.choices_in(self, scope: [ChoiceId]) -> List<Choice> {
  claim every choice: Choice {
    result.has(choice)
      == (@choices.has(choice) and scope.has(choice.id) and @has_option(choice.option))
  }

  found = @choices.filter(choice => scope.has(choice.id))
  @all.flat_map(option => found.filter(choice => choice.option == option.id))
}

// Names a scope or a variant, as in "40 cm · Black".
pub fn Options.label(self, scope: [ChoiceId]) -> Text {
  if scope.is_empty() { return everything }
  @choices_in(scope).map(choice => @label_of(choice)).join(" · ")
}

// Adds the option where a name alone could mean something else, as in "Lens: Black".
fn Options.label_of(self, choice: Choice) -> Text {
  is_ambiguous = unicode.equals_no_case(choice.name, everything)
    or @choices.any(
      it => it.option != choice.option and unicode.equals_no_case(it.name, choice.name)
    )
  if not is_ambiguous { return choice.name }
  option = @all.first_where(it => it.id == choice.option) else panic("choices_in found its option")
  "{option.name}: {choice.name}"
}

pub fn Options.add_option(edit self, typed: Str) -> OptionId {
  claim if fails { identical(self, old self) }
  claim if succeeds {
    every option in old @all { option.id != result }
  }

  if @all.size >= max_options { fail Refusal.too_many_options }
  name = new_name(typed, @all.map(option => option.name))
  id = OptionId(@next_id)
  @next_id += 1
  @all.push(Option { id, name })
  id
}

pub fn Options.add_choice(edit self, option: OptionId, typed: Str) -> ChoiceId {
  claim if fails { identical(self, old self) }
  claim if succeeds {
    every choice in old @choices { choice.id != result }
  }

  siblings = @choices_of(option)
  name = new_name(typed, siblings.map(choice => choice.name))
  count = @variants().size
  if siblings.size > 0 and count + count / siblings.size > max_variants {
    fail Refusal.too_many_variants
  }

  id = ChoiceId(@next_id)
  @next_id += 1
  @choices.push(Choice { id, option, name })
  id
}

// Whether all that's new is a choice in the original's option, just after it, with an id of its
// own.
pub spec fn Options.are_extended_from(
  self,
  before: Options,
  original: ChoiceId,
  id: ChoiceId,
  name: Text,
) -> Bool {
  identical(@all, before.all)
    and (every choice in before.choices { choice.id != id })
    and any at, was in before.choices {
      was.id == original
        and @choices
          == before.choices[..at + 1]
            + [Choice { id, option: was.option, name }]
            + before.choices[at + 1..]
    }
}

pub fn Options.add_choice_after(edit self, original: ChoiceId, typed: Str) -> ChoiceId {
  claim if fails {
    identical(self, old self)
  } else {
    @are_extended_from(old self, original, result, tidy_name(typed))
  }

  at = @choices.find_where(choice => choice.id == original) else panic("no such choice")
  id = @add_choice(@choices[at].option, typed)
  added = @choices.remove(@choices.size - 1)
  @choices.insert(at + 1, added)
  id
}

const digits_and_commas = ascii_set("0123456789,")

// Splits a list such as "S, M, L". A comma between two digits is a decimal mark, as in "1,5 L",
// unless its run of digits and commas has another, as in "36,37,38".
pub fn split_names(typed: Str) -> List<Text> {
  var marked = typed.bytes.list(), start = 0
  while start < typed.size {
    end = typed.bytes.skip(start, digits_and_commas)
    commas = List.filled_by(end - start, i => start + i).filter(at => typed[at] == ',')
    between_digits =
      commas.filter(at => start < at < end - 1 and typed[at - 1] != ',' and typed[at + 1] != ',')
    for at in commas {
      if between_digits != [at] { marked[at] = ';' }
    }

    start = end + 1
  }

  marked.split(';').list().map(name => name.trim().utf8_lossy()).filter(name => not name.is_empty())
}

pub fn Options.rename_option(edit self, id: OptionId, typed: Str) {
  claim @has_same_choices_as(old self)
  claim if fails {
    identical(self, old self)
  } else {
    every now in @all { now.id != id or now.name == tidy_name(typed) }
  }

  claim identical(@choices, old @choices) and @all.size == old @all.size
  claim every i, was in old @all { @all[i].id == was.id and (was.id == id or @all[i] == was) }

  at = @all.find_where(option => option.id == id) else return
  others = @all.filter(option => option.id != id)
  @all[at].name = new_name(typed, others.map(option => option.name))
}

pub fn Options.rename_choice(edit self, id: ChoiceId, typed: Str) {
  claim @has_same_choices_as(old self)
  claim if fails {
    identical(self, old self)
  } else {
    every now in @choices { now.id != id or now.name == tidy_name(typed) }
  }

  claim identical(@all, old @all) and @choices.size == old @choices.size
  claim every i, was in old @choices {
    @choices[i].id == was.id and @choices[i].option == was.option
  }

  claim every i, was in old @choices { was.id == id or @choices[i].name == was.name }

  at = @choices.find_where(choice => choice.id == id) else return
  others = @choices_of(@choices[at].option).filter(choice => choice.id != id)
  @choices[at].name = new_name(typed, others.map(choice => choice.name))
}

// Puts an option before another, or else last.
pub fn Options.move_option(edit self, id: OptionId, before: OptionId?) {
  claim @has_same_choices_as(old self)
  claim is_permutation(@all, old @all) and identical(@choices, old @choices)

  moved = @all.remove(@all.find_where(option => option.id == id) else return)
  @all.insert(@all.find_where(option => option.id == before) else @all.size, moved)
}

// Puts a choice before another, or else last.
pub fn Options.move_choice(edit self, id: ChoiceId, before: ChoiceId?) {
  claim @has_same_choices_as(old self)
  claim is_permutation(@choices, old @choices) and identical(@all, old @all)

  moved = @choices.remove(@choices.find_where(choice => choice.id == id) else return)
  @choices.insert(@choices.find_where(choice => choice.id == before) else @choices.size, moved)
}

pub fn Options.remove_choice(edit self, id: ChoiceId) { @choices.retain(choice => choice.id != id) }

pub fn Options.remove_option(edit self, id: OptionId) {
  @all.retain(option => option.id != id)
  @choices.retain(choice => choice.option != id)
}

pub fn tidy_name(typed: Str) -> Text { unicode.words(typed).join(" ") }

fn new_name(typed: Str, taken: [Text]) -> Text {
  claim if succeeds { not taken.has(result) }

  name = tidy_name(typed)
  if names.looks_blank(name) { fail Refusal.blank_name }
  name_key = names.key(name)
  if taken.first_where(other => names.key(other) == name_key) is some(other) {
    fail Refusal.name_taken(other)
  }

  name
}
