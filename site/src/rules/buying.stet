// How a buyer's picks narrow a listing down to one item.
import ./listing { Item }
import ./scopes { ChoiceId, Scope, covers }
import ./values { Field }

pub fn matching(items: [Item], picks: [ChoiceId]) -> List<Item> {
  items.filter(item => covers(picks, item.variant))
}

pub fn is_on_sale(items: [Item], picks: [ChoiceId]) -> Bool {
  items.any(item => covers(picks, item.variant))
}

// Adds a pick, and drops the earlier ones that can't go with it. Picks are newest first.
pub fn pick(items: [Item], picks: [ChoiceId], id: ChoiceId) -> Scope {
  // A buyer is never led to a combination that isn't for sale.
  claim if any item in items { item.variant.has(id) } { is_on_sale(items, result) }

  // Nothing is chosen for them, since they mightn't notice that the voltage had changed.
  claim result.has(id) and every kept in result { kept == id or picks.has(kept) }

  var kept: Scope = [id]
  for earlier in picks {
    more = kept + [earlier]
    if is_on_sale(items, more) { kept = more }
  }

  kept
}

// Returns a price, or a range of them, or none if there are no items.
pub fn price_range(items: [Item]) -> Text? {
  prices = items.map(item => item.price)
  (low, high) = (Field.price.write(try prices.min()), Field.price.write(try prices.max()))
  if low == high { low } else { "{low} to {high}" }
}
