import ./helpers { add_option, finished_shirts, give, named }
import ./rearranging { rearrange }

test "the file has the names and the order of the moment, and only the choices on sale" {
  var draft = finished_shirts()
  add_option(edit draft, "Unused", [])
  give(edit draft, :price, "L Blue", "60")
  draft.offers.set(named(draft, "M"), false)
  draft.offers.set(named(draft, "S Red"), false)
  (size, color) = (draft.options.all[0].id, draft.options.all[1].id)
  rearrange(edit draft, :move_option(color, size))
  rearrange(edit draft, :rename_option(color, `Cor "única"`))

  // A color may have the same name as a size.
  rearrange(edit draft, :rename_choice(named(draft, "Red")[0], "S"))
  text = document_of(draft)?.file_text() else panic("nothing is wrong")
  document = json.decode<Document>(text)
  expect document.options == [
    ListedOption { name: `Cor "única"`, choices: ["S", "Blue"] },
    ListedOption { name: "Size", choices: ["S", "L"] },
  ]

  expect document.variants.map(it => "{it.choices.join(" ")} {it.price_centavos} {it.barcode}")
    == ["S L 5000 7890000000055", "Blue S 5000 7890000000024", "Blue L 6000 7890000000062"]
}
