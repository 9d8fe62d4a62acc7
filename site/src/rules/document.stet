// The complete listing as a marketplace would receive it, with names in place of ids.
import json { Json }
import ./barcodes
import ./buying { is_on_sale }
import ./draft { Draft }
import ./listing { Item, Listing, complete }
import ./options { Option, Options }

pub data Document {
  title: Text,
  currency: Text,
  options: List<ListedOption>,
  variants: List<ListedVariant>,
}

pub data ListedOption { name: Text, choices: List<Text> }

// `choices` has one name for each of the document's options, in their order.
pub data ListedVariant {
  choices: List<Text>,
  price_centavos: Int,
  weight_grams: Int,
  barcode: Text,
}

pub Document is Json

// Whether a line of the document has an item's values, and names each of its choices under the
// option that the choice belongs to.
pub spec fn Document.lists(self, line: ListedVariant, item: Item, options: Options) -> Bool {
  line.price_centavos == item.price
    and line.weight_grams == item.weight
    and line.barcode.parse_digits(10) == item.barcode
    and line.choices.size == item.variant.size
    and line.choices.size == @options.size
    and every k, id in item.variant { options.has_names(id, @options[k].name, line.choices[k]) }
}

// Returns none unless the draft is complete.
pub fn document_of(draft: Draft) -> Document? {
  claim (result is none) == (complete(draft) is none)
  claim if result is some(document) and complete(draft) is some(listing) {
    document.is_true_to(listing, draft.options)
  }

  // The marketplace has no ids, so it has to be able to tell the variants apart without them.
  claim if result is some(document) {
    document.variants.all_distinct(line => line.choices)
      and document.variants.all_distinct(line => line.barcode)
  }

  listing = try complete(draft)
  document = with_names(listing, draft.options)
  proof lines_differ(document, listing, draft.options)
  document
}

// It has a line for each item, and each option has just the choices that some line names.
pub spec fn Document.is_true_to(self, listing: Listing, options: Options) -> Bool {
  @title == listing.title
    and @currency == "BRL"
    and @variants.size == listing.items.size
    and (every i, item in listing.items { @lists(@variants[i], item, options) })
    and every k, option in @options {
      (every line in @variants { option.choices.has(line.choices[k]) })
        and every name in option.choices {
          any line in @variants { line.choices[k] == name }
        }
    }
}

// Returns the text that's downloaded.
pub fn Document.file_text(self) -> Text {
  claim json.try_decode<Document>(result) == self

  json.pretty(json.encode(self))
}

fn with_names(listing: Listing, options: Options) -> Document {
  proved require every item in listing.items { options.is_in_order(item.variant) }
  claim result.is_true_to(listing, options)

  used = options.in_use()
  document = Document {
    title: listing.title,
    currency: "BRL",
    options: used.map(option => listed_option(option, listing, options)),
    variants: listing.items.map(item => listed_variant(item, options)),
  }

  prove used.all_distinct(option => option.id)
  prove every i, item in listing.items { document.lists(document.variants[i], item, options) }
  prove every item in listing.items {
    every k, option in used {
      every choice in options.choices {
        (item.variant[k] == choice.id)
          == (choice.option == option.id and item.variant.has(choice.id))
      }
    }
  }

  prove every i, item in listing.items {
    every k in 0..used.size {
      every choice in options.choices {
        if item.variant[k] == choice.id {
          document.variants[i].choices[k] == choice.name
            and document.options[k].choices.has(choice.name)
        }
      }
    }
  }

  document
}

fn listed_option(option: Option, listing: Listing, options: Options) -> ListedOption {
  claim every name: Text {
    result.choices.has(name) == any choice in options.choices {
      choice.option == option.id
        and choice.name == name
        and any item in listing.items { item.variant.has(choice.id) }
    }
  }

  on_sale = options.choices_of(option.id).filter(choice => is_on_sale(listing.items, [choice.id]))
  ListedOption { name: option.name, choices: on_sale.map(choice => choice.name) }
}

fn listed_variant(item: Item, options: Options) -> ListedVariant {
  ListedVariant {
    choices: item.variant.map(
      id => options.choice(id)?.name else panic("a variant's choices exist")
    ),
    price_centavos: item.price,
    weight_grams: item.weight,
    barcode: barcodes.write(item.barcode),
  }
}

// An option's choices have different names, so the same names would mean the same variant.
proof fn lines_differ(document: Document, listing: Listing, options: Options) {
  require document.is_true_to(listing, options)
  claim document.variants.all_distinct(line => line.choices)
  claim document.variants.all_distinct(line => line.barcode)
}
