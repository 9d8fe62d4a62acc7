// Which combinations are for sale. All are, until the seller says otherwise.
import ./scopes { ChoiceId, Scope, covers }

pub data Decision { scope: Scope, is_offered: Bool }

// Oldest first. A decision about one variant becomes one about several when an option is added, so
// they can overlap, and the latest counts.
pub data Offers { decisions: List<Decision> = [] }

pub fn Offers.has(self, variant: [ChoiceId]) -> Bool {
  @decisions.last_where(decision => covers(decision.scope, variant))?.is_offered else true
}

pub fn Offers.set(edit self, scope: Scope, is_offered: Bool) {
  claim every variant: Scope {
    @has(variant) == if covers(scope, variant) { is_offered } else { (old self).has(variant) }
  }

  @decisions.retain(decision => not covers(scope, decision.scope))
  @decisions.push(Decision { scope, is_offered })
}

// Drops the decisions that name a choice.
pub fn Offers.forget(edit self, id: ChoiceId) {
  @decisions.retain(decision => not decision.scope.has(id))
}

// Takes out a choice that every variant had.
pub fn Offers.widen(edit self, id: ChoiceId) {
  for edit decision in @decisions { decision.scope.retain(other => other != id) }
}
