// The complete listing as a marketplace would receive it, with names in place of ids.
import json { Json }
import ./barcodes
import ./buying { is_on_sale }
import ./listing { Listing }
import ./options { Options }

pub data Document {
  title: Text,
  currency: Text,
  options: List<ListedOption>,
  variants: List<ListedVariant>,
}

pub data ListedOption { name: Text, choices: List<Text> }

// `choices` has one name for each of the document's options, in their order.
pub data ListedVariant {
  choices: List<Text>,
  price_centavos: Int,
  weight_grams: Int,
  barcode: Text,
}

pub Document is Json

pub fn document_of(listing: Listing, options: Options) -> Document {
  Document {
    title: listing.title,
    currency: "BRL",
    options: options.in_use().map(option => {
      on_sale =
        options.choices_of(option.id).filter(choice => is_on_sale(listing.items, [choice.id]))
      ListedOption { name: option.name, choices: on_sale.map(choice => choice.name) }
    }),
    variants: listing.items.map(item => ListedVariant {
      choices: options.choices_in(item.variant).map(choice => choice.name),
      price_centavos: item.price,
      weight_grams: item.weight,
      barcode: barcodes.write(item.barcode),
    }),
  }
}
