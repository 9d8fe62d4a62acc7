// The finished listing, which exists only once nothing is wrong with the draft.
import ./draft { Draft }
import ./problems { Cause, Problem, is_affected, uses_barcode }
import ./rows { Row, rows_of }
import ./scopes { Variant }
import ./values { Field, Value }

pub data Item { variant: Variant, price: Value, weight: Value, barcode: Value }

pub type Listing { pub readonly title: Text, pub readonly items: List<Item> }
  claim @items.size > 0
  // No two items scan alike, and no combination is there twice.
  claim every j in 0..@items.size {
    every i in 0..j {
      @items[i].barcode != @items[j].barcode and @items[i].variant != @items[j].variant
    }
  }

pub spec fn Item.is_true_to(self, draft: Draft) -> Bool {
  draft.offers.has(@variant)
    and draft.answers.outcome(:price, @variant) == :settled(@price)
    and draft.answers.outcome(:weight, @variant) == :settled(@weight)
    and draft.answers.outcome(:barcode, @variant) == :settled(@barcode)
}

// Returns none unless the row is offered and all its values are settled.
fn item_of(row: Row) -> Item? {
  if not row.is_offered { return none }
  Item {
    variant: row.variant,
    price: try row.price.value(),
    weight: try row.weight.value(),
    barcode: try row.barcode.value(),
  }
}

// Whether it's an offered variant with its settled values, and no other offered one has its
// barcode.
pub spec fn Item.is_fit_to_sell(self, draft: Draft) -> Bool {
  draft.options.variants().has(@variant)
    and @is_true_to(draft)
    and every other in draft.options.variants() {
      other == @variant
        or not draft.offers.has(other)
        or draft.answers.outcome(:barcode, other) != :settled(@barcode)
    }
}

// Returns the items that no problem affects, for a preview of a draft that may be unfinished.
pub fn ready_items(rows: [Row], found: [Problem]) -> List<Item> {
  claim every item: Item {
    result.has(item) == any row in rows { item_of(row) == item and not is_reported(row, found) }
  }

  claim if rows.all_distinct(row => row.variant) { result.all_distinct(item => item.variant) }

  rows.filter(row => not is_reported(row, found)).filter_map(item_of)
}

fn is_reported(row: Row, found: [Problem]) -> Bool {
  found.any(problem => problem.variants.has(row.variant))
}

// A buyer is shown all that's fit to sell, once each, and nothing else.
pub proof fn buyer_sees_what_is_fit(
  draft: Draft,
  all_rows: List<Row>,
  found: List<Problem>,
  shown: List<Item>,
) {
  require rows_of(draft) returns _ and all_rows == rows_of(draft)
  require problems.find(all_rows) returns _ and found == problems.find(all_rows)
  require ready_items(all_rows, found) returns _ and shown == ready_items(all_rows, found)
  claim every item: Item { shown.has(item) == item.is_fit_to_sell(draft) }
  claim shown.all_distinct(item => item.variant)

  prove all_rows.all_distinct(row => row.variant)
  prove every row in all_rows { is_reported(row, found) == not is_sound(row, all_rows) } by {
    if not is_reported(row, found) { unaffected_is_sound(row, all_rows) }
  }

  prove every row in all_rows {
    every item: Item {
      if item_of(row) == item { is_sound(row, all_rows) == item.is_fit_to_sell(draft) }
    }
  } by {
    sound_is_fit(draft, all_rows, row, item)
  }

  prove every item: Item {
    if item.is_fit_to_sell(draft) {
      any row in all_rows { item_of(row) == item }
    }
  } by {
    prove any row in all_rows { row.variant == item.variant }
  }
}

pub fn complete(draft: Draft) -> Listing? {
  claim (result is not none)
    == (not draft.title.is_blank()
      and rows_of(draft).any(row => row.is_offered)
      and problems.find(rows_of(draft)).is_empty())
  claim if result is some(listing) {
    listing.title == draft.title and every item in listing.items {
      draft.options.variants().has(item.variant) and item.is_true_to(draft)
    }
  }

  claim if result is some(listing) {
    every variant in draft.options.variants() {
      if draft.offers.has(variant) {
        any item in listing.items { item.variant == variant }
      }
    }
  }

  // So the listing has just the items that a buyer is shown.
  claim if result is some(listing) {
    every item: Item { listing.items.has(item) == item.is_fit_to_sell(draft) }
  }

  all_rows = rows_of(draft)
  if not problems.find(all_rows).is_empty() or draft.title.is_blank() { return none }
  prove every row in all_rows { is_sound(row, all_rows) } by { unaffected_is_sound(row, all_rows) }
  items = items_of(all_rows)
  if items.is_empty() { return none }
  Listing { title: draft.title, items }
}

fn items_of(rows: [Row]) -> List<Item> {
  proved require every row in rows { is_sound(row, rows) }
  claim every item in result {
    any row in rows { item_of(row) == item }
  }

  claim every row in rows {
    if row.is_offered {
      any item in result { item_of(row) == item }
    }
  }

  claim every j in 0..result.size {
    every i in 0..j { result[i].barcode != result[j].barcode }
  }

  prove every j in 0..rows.size {
    every i in 0..j {
      if item_of(rows[i]) is some(a) and item_of(rows[j]) is some(b) { a.barcode != b.barcode }
    }
  }

  rows.filter_map(item_of)
}

spec fn is_sound(row: Row, rows: [Row]) -> Bool {
  not row.is_offered
    or (item_of(row) is some(item) and rows.count(other => uses_barcode(other, item.barcode)) <= 1)
}

proof fn unaffected_is_sound(row: Row, rows: [Row]) {
  require every cause: Cause { not is_affected(row, cause, rows) }
  claim is_sound(row, rows)

  prove every code: Value { not is_affected(row, :shared_barcode(code), rows) }
  prove every field: Field {
    if row.is_offered { row.outcome(field) is :settled(_) }
  } by {
    match row.outcome(field) {
      :settled(_) => {}
      :missing => { prove is_affected(row, :missing(field), rows) }
      :unreadable(bad) => { prove is_affected(row, :unreadable(bad[0]), rows) }
      :out_of_range(sum, full) => {
        if full.last_where(it => problems.is_blamed(it, rows)) is some(answer) {
          prove is_affected(row, :blamed(answer), rows)
        } else {
          prove is_affected(row, :out_of_range(field, values.breach_of(sum)), rows)
        }
      }
      :competing(rivals) => {
        prove is_affected(row, :blamed(problems.most_contested(rivals, rows)), rows)
      }
    }
  }
}

proof fn sound_is_fit(draft: Draft, rows: [Row], row: Row, item: Item) {
  require rows.map(it => it.variant) == draft.options.variants()
    and rows.all_distinct(it => it.variant)
  require (every it in rows { it.describes(draft) }) and rows.has(row) and item_of(row) == item
  claim is_sound(row, rows) == item.is_fit_to_sell(draft)

  prove is_sound(row, rows) == every other in rows {
    other.variant == row.variant or not uses_barcode(other, item.barcode)
  }
}
