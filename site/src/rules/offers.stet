// Which combinations are for sale. All are, until the seller says otherwise.
import ./scopes { ChoiceId, Scope, covers, is_twin, is_without }

pub data Decision { scope: Scope, is_offered: Bool }

// Oldest first. A decision about one variant becomes one about several when an option is added, so
// they can overlap, and the latest counts.
pub data Offers { decisions: List<Decision> = [] }

pub fn Offers.has(self, variant: [ChoiceId]) -> Bool {
  @decisions.last_where(decision => covers(decision.scope, variant))?.is_offered else true
}

pub fn Offers.set(edit self, scope: Scope, is_offered: Bool) {
  claim every variant: Scope {
    @has(variant) == if covers(scope, variant) { is_offered } else { (old self).has(variant) }
  }

  @decisions.retain(decision => not covers(scope, decision.scope))
  @decisions.push(Decision { scope, is_offered })
}

// Drops the decisions that name a choice.
pub fn Offers.forget(edit self, id: ChoiceId) {
  claim every variant: Scope {
    if not variant.has(id) { @has(variant) == (old self).has(variant) }
  }

  @decisions.retain(decision => not decision.scope.has(id))
}

// Decides for a new choice as for the original. The latest decision counts, so each copy goes just
// after its original.
pub fn Offers.duplicate(edit self, original: ChoiceId, added: ChoiceId) {
  proved require every decision in @decisions { not decision.scope.has(added) }

  claim every variant: Scope {
    if not variant.has(added) { @has(variant) == (old self).has(variant) }
  } by {
    copies_decide_alike(old @decisions, original, added, variant, variant)
  }

  claim every was: Scope {
    every now: Scope {
      if is_twin(now, was, original, added) { @has(now) == (old self).has(was) }
    }
  } by {
    // The last decision that covers a new variant is its twin's, or a copy of that.
    copies_decide_alike(old @decisions, original, added, now, was)
  }

  @decisions = @decisions.flat_map(decision => decision.with_copy(original, added))
}

fn Decision.with_copy(self, original: ChoiceId, added: ChoiceId) -> List<Decision> {
  if not @scope.has(original) { return [self] }
  [self, Decision { ..self, scope: scopes.swapped(@scope, original, added) }]
}

proof fn copies_decide_alike(
  decisions: [Decision],
  original: ChoiceId,
  added: ChoiceId,
  now: Scope,
  was: Scope,
) {
  require every decision in decisions { not decision.scope.has(added) }
  require is_twin(now, was, original, added) or (now == was and not was.has(added))
  claim decisions
      .flat_map(it => it.with_copy(original, added))
      .last_where(it => covers(it.scope, now))?.is_offered
    == decisions.last_where(it => covers(it.scope, was))?.is_offered

  if decisions.size > 0 {
    copies_decide_alike(decisions[..decisions.size - 1], original, added, now, was)
  }
}

// Takes out a choice that every variant had.
pub fn Offers.take_out(edit self, id: ChoiceId) {
  claim every was: Scope {
    every now: Scope {
      if was.has(id) and is_without(now, was, id) { @has(now) == (old self).has(was) }
    }
  } by {
    prove every i, decision in old @decisions {
      covers(@decisions[i].scope, now) == covers(decision.scope, was)
    }
  }

  @decisions = @decisions.map(it => Decision { ..it, scope: scopes.without(it.scope, id) })
}
