// How a buyer's picks narrow a listing down to one item.
import ./listing { Item }
import ./scopes { ChoiceId, Scope, covers }
import ./values { Field, Value }

pub fn matching(items: [Item], picks: [ChoiceId]) -> List<Item> {
  claim every item: Item {
    result.has(item) == (items.has(item) and every id in picks { item.variant.has(id) })
  }

  items.filter(item => covers(picks, item.variant))
}

pub fn is_on_sale(items: [Item], picks: [ChoiceId]) -> Bool {
  claim result == any item in items {
    every id in picks { item.variant.has(id) }
  }

  items.any(item => covers(picks, item.variant))
}

// Adds a pick, and drops the earlier ones that can't go with it. Picks are newest first.
pub fn pick(items: [Item], picks: [ChoiceId], id: ChoiceId) -> Scope {
  // A buyer is never led to a combination that isn't for sale.
  claim if any item in items { item.variant.has(id) } { is_on_sale(items, result) }

  // Nothing is chosen for them, since they mightn't notice that the voltage had changed.
  claim result.has(id) and every kept in result { kept == id or picks.has(kept) }

  var kept: Scope = [id]
  for earlier in picks {
    more = kept + [earlier]
    if is_on_sale(items, more) { kept = more }
  }

  kept
}

// Returns the lowest price and the highest.
fn price_limits(items: [Item]) -> (Value, Value)? {
  claim (result is none) == items.is_empty()
  claim if result is some((low, high)) {
    (every item in items { low <= item.price <= high })
      and (any item in items { item.price == low })
      and (any item in items { item.price == high })
  }

  prices = items.map(item => item.price)
  (try prices.min(), try prices.max())
}

// Returns a price, or a range of them, or none if there are no items.
pub fn price_range(items: [Item]) -> Text? {
  (low, high) = try price_limits(items)
  from = Field.price.write(low)
  if low == high { from } else { "{from} to {Field.price.write(high)}" }
}
