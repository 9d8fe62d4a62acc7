import random
import ./draft { Draft }
import ./helpers { add_option, shirts }

fn labels_named(draft: Draft, name: Str) -> List<Text> {
  Directory(draft.options).find(name).map(variant => draft.options.label(variant))
}

test "a name has one choice of each option, in any order and any capitals" {
  var draft = shirts()
  add_option(edit draft, "Sleeve", [])
  for name in ["M · Red", "red · m", "\u{a0}RED·M "] {
    expect labels_named(draft, name) == ["M · Red"]
  }

  for name in ["", "M", "M · L", "M · Red · Red", "M · Red · ", "M Red", "Everything"] {
    expect labels_named(draft, name).is_empty()
  }
}

test "a product with no options is named Everything" {
  expect labels_named(Draft {}, "everything") == ["Everything"]
  expect labels_named(Draft {}, "").is_empty()
}

fn glasses() -> Draft {
  var draft = Draft {}
  add_option(edit draft, "Frame", ["Black", "Brown", "Gold"])
  add_option(edit draft, "Lens", ["Black", "Brown"])
  draft
}

test "a choice that two options have needs its option only where it could be either's" {
  expect labels_named(glasses(), "lens: black · frame: brown") == ["Frame: Brown · Lens: Black"]
  expect labels_named(glasses(), "Black · Gold") == ["Gold · Lens: Black"]
  expect labels_named(glasses(), "Black · Brown").size == 2
}

test "a refusal gives every name that's at fault, and no other" {
  typed = [
    "Gold · Brown", "", " Pink ", "Black · Brown", "Gold · Black", "Pink", "black · gold", "X",
  ]
  lines = typed.map(name => NamedLine { name, entries: [] })
  directory = Directory(glasses().options)
  _ = answers_in(lines, directory) catch refusal {
    expect refusal.explain()
      == [
        "Nothing was pasted. A line has no name. No variant is named “Pink”, “X”.",
        "More than one variant could be named “Black · Brown”.",
        "The same variant is on more than one line: “Gold · Black”, “black · gold”.",
      ].join(" ")
    return
  }

  panic("it should be refused")
}

fn line(name: Str, field: Field, text: Str) -> NamedLine {
  NamedLine { name, entries: [Entry { field, text }] }
}

test "a barcode as a price or a weight is refused however it's spelled, at its first line" {
  field = each(Field.price, Field.weight)
  lines = [
    line("S · Red", :barcode, "7890000000017"),
    line(" m · red ", field, each("4006381333931", "036000291452", " 400 6381-33393 1")),
    line("L · Red", :price, "7890000000024"),
  ]

  expect answers_in(lines, Directory(shirts().options)) fails Refusal.misplaced(Misplaced {
    name: "m · red",
    field,
  })
}

test "a pasted number that isn't a valid barcode goes by its column" {
  text = each("0,19", "4006381333932", "4.006.381.333.931", "")
  expect answers_in([line("S · Red", :price, text)], Directory(shirts().options))[0].text == text
}

test "a line's cells go by the columns that show, and may be fewer than those but not more" {
  columns: List<Field?> = [none, Field.weight, none]
  expect named_lines([["S", "1 kg", "Ready"], ["M"]], columns)
    == [line("S", :weight, "1 kg"), NamedLine { name: "M", entries: [] }]
  expect named_lines([["S"], ["M", "1 kg", "Ready", ""]], columns) fails Refusal.too_many_cells
}

table Name   | text: Str {
  black      | "Black"
  white      | "White"
  gold       | "Gold"
  everything | "Everything"
  striped    | "Black · White"
  checked    | "White · Black"
}

type FewNames = List<Name> where it.size <= 3

test "a variant's label finds it however things are reordered, and finds no other by itself" (
  a: FewNames,
  b: FewNames,
  c: FewNames,
  seed: u8,
) {
  var draft = Draft {}, rng = random.new(seed)
  for (option, picked) in [("Frame", a), ("Lens", b), ("Case", c)] {
    add_option(edit draft, option, Set.of(picked).keys().map(name => Text(name.text)))
  }

  before = copy draft.options
  for option in before.all {
    if rng.below(2) == 0 { draft.options.move_option(option.id, none) }
  }

  for choice in before.choices {
    if rng.below(2) == 0 { draft.options.move_choice(choice.id, none) }
  }

  directory = Directory(draft.options)
  for variant in before.variants() {
    found = directory.find(before.label(variant))
    expect found.any(it => is_same(it, variant))

    // Only a choice with a "·" in its name can make a label ambiguous.
    expect found.size == 1 or before.choices.any(choice => choice.name.contains("·"))
  }
}

test "choices that have the same parts in another order are told apart" {
  var draft = Draft {}
  add_option(edit draft, "Size", ["S"])
  add_option(edit draft, "Color", ["Black · White", "White · Black"])
  expect labels_named(draft, "White · Black · S") == ["S · White · Black"]
  expect labels_named(draft, "White · S · Black").is_empty()
}
