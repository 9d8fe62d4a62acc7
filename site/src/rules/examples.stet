// Listings to start from. Their barcodes are made up.
import ./barcodes
import ./draft { Draft }
import ./scopes { Scope }
import ./values { Field }

pub table Example | label: Str {
  fan             | "A fan, with three problems to fix"
  shirt           | "A T-shirt that's ready to sell"
  blank           | "A blank listing"
}

pub fn Example.draft(self) -> Draft {
  match self {
    :fan => fan()
    :shirt => shirt()
    :blank => Draft {}
  }
}

fn fan() -> Draft {
  var draft = Draft { title: "Brisa Turbo table fan", picture: :fan }
  add_option(edit draft, "Size", ["30 cm", "40 cm", "50 cm"])
  add_option(edit draft, "Color", ["Black", "White", "Copper"])
  add_option(edit draft, "Voltage", ["127 V", "220 V"])
  give(edit draft, :price, [], "R$ 189,90")
  give(edit draft, :price, ["40 cm"], "R$ 239,90")
  give(edit draft, :price, ["50 cm"], "R$ 299,90")
  give(edit draft, :price, ["30 cm", "White", "220 V"], "R$ 159,90")
  give(edit draft, :weight, [], "2,4 kg")
  give(edit draft, :weight, ["40 cm"], "3,1 kg")
  number_variants(edit draft, 789_000_123_001)
  draft.offers.set(named(draft, ["50 cm", "Copper", "220 V"]), false)

  // These are the three mistakes.
  give(edit draft, :price, ["Copper"], "R$ 269,90")
  give(edit draft, :weight, ["50 cm"], "9 lb")
  give(edit draft, :barcode, ["30 cm", "Black", "220 V"], barcode(789_000_123_001))
  draft
}

fn shirt() -> Draft {
  var draft = Draft { title: "Ipê organic cotton T-shirt", picture: :shirt }
  add_option(edit draft, "Size", ["P", "M", "G", "GG"])
  add_option(edit draft, "Color", ["Yellow", "Green", "Navy"])
  give(edit draft, :price, [], "R$ 59,90")
  give(edit draft, :price, ["GG"], "R$ 69,90")
  give(edit draft, :weight, [], "180 g")
  give(edit draft, :weight, ["GG"], "220 g")
  number_variants(edit draft, 789_000_456_001)
  draft.offers.set(named(draft, ["P", "Navy"]), false)
  draft
}

fn add_option(edit draft: Draft, name: Str, choices: [Text]) {
  {
    id = draft.options.add_option(name)
    for choice in choices { _ = draft.options.add_choice(id, choice) }
  } catch _ {
    panic("an example's names differ, and it's within the limits")
  }
}

fn named(draft: Draft, names: [Text]) -> Scope {
  draft.options.choices.filter(choice => names.has(choice.name)).map(choice => choice.id)
}

fn give(edit draft: Draft, field: Field, names: [Text], text: Str) {
  draft.answers.give(field, named(draft, names), text)
}

fn number_variants(edit draft: Draft, first: Size) {
  for i, variant in draft.options.variants() {
    draft.answers.give(:barcode, variant, barcode(first + i))
  }
}

fn barcode(body: Size) -> Text { barcodes.write(barcodes.with_check_digit(body)) }
