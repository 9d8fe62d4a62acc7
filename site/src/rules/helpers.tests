import ./draft { Draft }
import ./problems { Problem }
import ./rows { rows_of }
import ./scopes { Scope }
import ./values { Field }

pub fn add_option(edit draft: Draft, name: Str, choices: [Text]) {
  id = draft.options.add_option(name)
  for choice in choices { _ = draft.options.add_choice(id, choice) }
}

// The options are A, B and so on, with as many choices as `sizes` says. A's are A0, A1 and so on.
pub fn lettered(sizes: [Size]) -> Draft {
  var draft = Draft { title: "Shoes" }
  for i, size in sizes {
    letter = ["A", "B", "C", "D", "E"][i]
    add_option(edit draft, letter, List.filled_by(size, n => "{letter}{n}"))
  }

  draft
}

pub fn shirts() -> Draft {
  var draft = Draft { title: "Shirt" }
  add_option(edit draft, "Size", ["S", "M", "L"])
  add_option(edit draft, "Color", ["Red", "Blue"])
  draft
}

// Finds choices by their names, as in "M Red".
pub fn named(draft: Draft, names: Str) -> Scope {
  names.words().list().map(name => {
    draft.options.choices.first_where(choice => choice.name == name)?.id
      else panic("no such choice")
  })
}

pub fn give(edit draft: Draft, field: Field, names: Str, text: Str) {
  draft.answers.give(field, named(draft, names), text)
}

// Each variant's value in order, with 0 for one that isn't settled.
pub fn values_of(draft: Draft, field: Field) -> List<Int> {
  draft.options.variants().map(variant => draft.answers.outcome(field, variant).value() else 0)
}

pub fn every_scope(draft: Draft) -> List<Scope> {
  var found: List<Scope> = [[]]
  for choices in draft.options.groups() {
    found += found.flat_map(start => choices.map(id => start + [id]))
  }

  found
}

pub fn problems_in(draft: Draft) -> List<Problem> { problems.find(rows_of(draft)) }

// The form has one field for each scope, so a second answer there could never be cleared.
pub fn has_one_answer_per_scope(draft: Draft) -> Bool {
  Set.of(draft.answers.all.map(it => (it.field, scopes.key(it.scope)))).size
    == draft.answers.all.size
}

// The shirts with nothing wrong. Their barcodes are `codes`, in order.
pub fn finished_shirts() -> Draft {
  var draft = shirts()
  give(edit draft, :price, "", "50")
  give(edit draft, :weight, "", "200 g")
  for i, variant in draft.options.variants() { draft.answers.give(:barcode, variant, codes[i]) }
  draft
}

pub const codes: List<Text> = [
  "7890000000017", "7890000000024", "7890000000031", "7890000000048", "7890000000055",
  "7890000000062",
]
