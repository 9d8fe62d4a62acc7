import ./helpers { add_option, give, named, shirts, values_of }
import ./scopes { Variant }

fn priced() -> Draft {
  var draft = shirts()
  give(edit draft, :price, "", "1")
  give(edit draft, :price, "L", "2")
  give(edit draft, :price, "L Blue", "3")
  draft
}

fn offered(draft: Draft) -> List<Bool> {
  draft.options.variants().map(variant => draft.offers.has(variant))
}

test "a new option's variants inherit from the one that they split from" {
  var draft = priced()
  add_option(edit draft, "Sleeve", ["Short", "Long"])
  expect values_of(draft, :price)[6..] == [100, 100, 200, 200, 300, 300]
}

test "a choice that's removed and added again starts afresh" {
  var draft = priced()
  draft.offers.set(named(draft, "S Blue"), false)
  draft.remove_choice(named(draft, "Blue")[0])
  expect values_of(draft, :price) == [100, 100, 200]
  expect draft.answers.all.size == 2 and draft.offers.decisions.is_empty()

  _ = draft.options.add_choice(draft.options.all[1].id, "Blue")
  expect values_of(draft, :price) == [100, 100, 100, 100, 200, 200]
}

test "removing an option keeps the values of the chosen variants" {
  (kept, last_price, is_offered) = each(("Red", 200, true), ("Blue", 300, false))
  var draft = priced()
  draft.offers.set(named(draft, "S Blue"), false)
  draft.remove_option(draft.options.all[1].id, named(draft, kept)[0])
  expect values_of(draft, :price) == [100, 100, last_price]
  expect offered(draft) == [is_offered, true, true]
}

test "a withdrawn variant stays so when it splits, and its parts come back one at a time" {
  var draft = shirts()
  draft.offers.set(named(draft, "S Red"), false)
  add_option(edit draft, "Sleeve", ["Short", "Long"])
  expect offered(draft)[..3] == [false, false, true]
  draft.offers.set(named(draft, "S Red Long"), true)
  expect offered(draft)[..3] == [false, true, true]
}

test "a removal that would pass over a rival or a bad answer is refused, and changes nothing" {
  var draft = shirts()
  give(edit draft, :weight, "L", "1")
  give(edit draft, :weight, "Blue", each("2", "heavy"))
  is_offered = each(true, false)
  draft.offers.set(named(draft, "L Blue"), is_offered)
  before = copy draft
  expect draft.remove_option(
    before.options.all[1].id,
    named(before, "Blue")[0],
  ) fails Refusal.undecided(:weight, "L · Blue", is_offered)
  expect draft == before

  // The contest goes along with its variant.
  draft.remove_option(before.options.all[1].id, named(before, "Red")[0])
  expect values_of(draft, :weight) == [0, 0, 1000]
}

test "answers that agree don't stop a removal, and nor does a contest that outlasts it" {
  var draft = shirts()
  add_option(edit draft, "Sleeve", ["Short", "Long"])
  for names in ["L", "Blue"] { give(edit draft, :weight, names, "1") }
  give(edit draft, :price, "L", "1")
  give(edit draft, :price, "Blue Long", "2")
  draft.remove_option(draft.options.all[1].id, named(draft, "Blue")[0])
  expect draft.answers.outcome(:weight, named(draft, "L Long")) == :settled(1000)
  expect draft.answers.outcome(:price, named(draft, "L Long")) is :competing(_)
}

type Pick = Int where 0 <= it < 12

type Step =
  | answer(variant: Pick, choices: Pick, price: Pick)
  | offer(variant: Pick, is_offered: Bool)
  | rename(Pick)
  | move_choice(Pick, Pick)
  | move_option(Pick, Pick)
  | add_choice(Pick)
  | add_option
  | remove_choice(Pick)
  | remove_option(Pick)

fn pick<T: Copy>(items: [T], at: Pick) -> T? { items.get(at % max(items.size, 1)) }

fn take_step(edit draft: Draft, step: Step, name: Str) {
  options = copy draft.options
  match step {
    :answer(at, bits, price) => {
      variant = pick(options.variants(), at) else return
      var scope = Scope()
      for i, id in variant {
        if ((bits >> i) & 1) == 1 { scope.push(id) }
      }

      draft.answers.give(:price, scope, "{price}")
    }
    :offer(at, is_offered) => draft.offers.set(pick(options.variants(), at) else return, is_offered)
    :rename(at) => draft.options.rename_choice(pick(options.choices, at)?.id else return, name)
    :move_choice(at, to) => draft.options.move_choice(
      pick(options.choices, at)?.id else return,
      pick(options.choices, to)?.id,
    )
    :move_option(at, to) =>
      draft.options.move_option(pick(options.all, at)?.id else return, pick(options.all, to)?.id)
    :add_choice(at) => _ = draft.options.add_choice(pick(options.all, at)?.id else return, name)
    :add_option => add_option(edit draft, name, ["{name}a", "{name}b"])
    :remove_choice(at) => draft.remove_choice(pick(options.choices, at)?.id else return)
    :remove_option(at) => {
      kept = pick(options.choices, at) else return
      draft.remove_option(kept.option, kept.id)
    }
  }
}

// Whether `now` is what has become of the variant `was`.
fn is_heir(now: Variant, was: Variant, step: Step, before: Draft) -> Bool {
  if step is :remove_option(at) and pick(before.options.choices, at) is some(kept) {
    return (now + [kept.id]).all(id => was.has(id))
  }

  now.all(id => was.has(id)) or was.all(id => now.has(id))
}

test "no change to the options alters a settled price, or what's offered" (steps: List<Step>) {
  var draft = priced()
  for i, step in steps.first_items(16) {
    before = copy draft
    take_step(edit draft, step, "n{i}") catch e {
      if e is :undecided(field, label, _) {
        open = draft.options.variants().filter(it => draft.options.label(it) == label)
        expect draft == before
          and draft.answers.outcome(field, open[0]) is :competing(_) | :unreadable(_)
        continue
      }

      expect e is :too_many_options | :too_many_variants
    }

    if step is :answer(_, _, _) | :offer(_, _) { continue }
    variants = draft.options.variants()
    for was in before.options.variants() {
      price = before.answers.outcome(:price, was)
      for now in variants.filter(it => is_heir(it, was, step, before)) {
        expect draft.offers.has(now) == before.offers.has(was)
        if price is :settled(_) { expect draft.answers.outcome(:price, now) == price }
      }
    }
  }
}
