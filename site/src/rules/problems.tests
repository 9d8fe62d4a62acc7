import ./draft { Draft }
import ./helpers {
  add_option, codes, every_scope, finished_shirts, give, named, problems_in, shirts,
}
import ./scopes { Scope }

// Each problem as its cause, followed by its variants.
fn summary(draft: Draft) -> List<Text> {
  problems_in(draft).map(problem => {
    cause = match problem.cause {
      :unreadable(answer) => "bad {answer.text}"
      :blamed(answer) => "rival {answer.text}"
      :shared_barcode(code) => "shared {code}"
      :missing(field) => "no {field.name}"
      :out_of_range(field, :zero_or_less) => "low {field.name}"
      :out_of_range(field, :too_large) => "high {field.name}"
    }

    "{cause}: {problem.variants.map(it => draft.options.label(it).replace(" · ", " ")).join(", ")}"
  })
}

test "a finished draft has no problems" { expect summary(finished_shirts()).is_empty() }

test "a bad shared answer is one problem, which spares exceptions and withdrawn variants" {
  var draft = finished_shirts()
  give(edit draft, :price, "", "free")
  give(edit draft, :price, "M", "60")
  draft.offers.set(named(draft, "L Red"), false)
  expect summary(draft) == ["bad free: S Red, S Blue, L Blue"]
}

test "a variant is listed under each bad answer that reaches it" {
  var draft = finished_shirts()
  give(edit draft, :weight, "S", "x")
  give(edit draft, :weight, "Red", "x")
  expect summary(draft) == ["bad x: S Red, S Blue", "bad x: S Red, M Red, L Red"]
}

test "an answer that competes with several others is one problem" {
  var draft = finished_shirts()
  give(edit draft, :price, "M", "60")
  give(edit draft, :price, "L", "70")
  give(edit draft, :price, "Blue", "55")
  expect summary(draft) == ["rival 55: M Blue, L Blue"]
}

test "an answer that competes with several newer ones is one problem" {
  var draft = finished_shirts()
  give(edit draft, :price, "Blue", "55")
  give(edit draft, :price, "M", "60")
  give(edit draft, :price, "L", "70")
  expect summary(draft) == ["rival 55: M Blue, L Blue"]
}

test "of two rivals that compete only with each other, the newer is blamed" {
  var draft = finished_shirts()
  give(edit draft, :price, "Blue", "55")
  give(edit draft, :price, "M", "60")
  expect summary(draft) == ["rival 60: M Blue"]
}

test "a barcode is shared however it's spelled, but only among offered variants" {
  var draft = finished_shirts()
  give(edit draft, :barcode, "L Blue", "789 0000 00001 7")
  expect summary(draft) == ["shared 7890000000017: S Red, L Blue"]
  draft.offers.set(named(draft, "S Red"), false)
  expect summary(draft).is_empty()
}

test "a barcode for a whole size is one problem, and so is each unanswered question" {
  var draft = shirts()
  give(edit draft, :price, "Red", "50")
  give(edit draft, :weight, "", "1 kg")
  give(edit draft, :barcode, "S", codes[0])
  expect summary(draft) == [
    "shared 7890000000017: S Red, S Blue",
    "no price: S Blue, M Blue, L Blue",
    "no barcode: M Red, M Blue, L Red, L Blue",
  ]
}

test "a barcode for a whole color is one problem, even where it also competes" {
  var draft = finished_shirts()
  for variant in ["S Red", "M Red", "L Red"] { give(edit draft, :barcode, variant, "") }
  give(edit draft, :barcode, "S", codes[0])
  expect summary(draft) == ["no barcode: M Red, L Red"]
  give(edit draft, :barcode, "Red", codes[2])
  expect summary(draft) == ["shared 7890000000031: S Red, M Red, L Red"]
}

test "a bad extra is one problem, for the offered variants where it stands" {
  var draft = finished_shirts()
  give(edit draft, :price, "Blue", "+abc")
  give(edit draft, :price, "M Blue", "60")
  give(edit draft, :price, "L", "70")
  expect summary(draft) == ["bad +abc: S Blue, L Blue"]
  draft.offers.set(named(draft, "S Blue"), false)
  expect summary(draft) == ["bad +abc: L Blue"]
}

test "totals of zero or less are one problem for each field, whichever extras made them" {
  var draft = finished_shirts()
  give(edit draft, :price, "S", "-50")
  give(edit draft, :price, "L Red", "-51")
  give(edit draft, :price, "M", "-49,99")
  give(edit draft, :weight, "Blue", "-1 kg")
  draft.offers.set(named(draft, "S Blue"), false)
  expect summary(draft) == ["low price: S Red, L Red", "low weight: M Blue, L Blue"]
}

test "a total that's too large to hold is a problem too" {
  var draft = finished_shirts()
  give(edit draft, :weight, "S Red", "+{Int.max_value()} g")
  for names in ["L", "Blue"] { give(edit draft, :weight, names, "-{Int.max_value()} g") }
  expect summary(draft) == ["high weight: S Red", "low weight: S Blue, M Blue, L Red, L Blue"]
}

test "a total that's out of range goes under its full answer's contest, and any other stays apart" {
  var draft = finished_shirts()
  give(edit draft, :weight, "S", "-100 g")
  give(edit draft, :weight, "L", "300 g")
  give(edit draft, :weight, "Blue", "100 g")
  expect summary(draft) == ["rival 100 g: S Blue, L Blue"]
  give(edit draft, :weight, "M Red", "-200 g")
  expect summary(draft) == ["rival 100 g: S Blue, L Blue", "low weight: M Red"]
  give(edit draft, :weight, "M Blue", "+{Int.max_value()} g")
  expect summary(draft) == ["rival 100 g: S Blue, M Blue, L Blue", "low weight: M Red"]
}

test "a problem has the sums of its totals that are out of range, and of no contest" {
  var draft = finished_shirts()
  for (names, weight) in [("S", "-150 g"), ("L", "300 g"), ("Blue", "100 g")] {
    give(edit draft, :weight, names, weight)
  }

  [problem] = problems_in(draft) else panic("Blue's weight is the one mistake")
  expect problem.variants == [named(draft, "S Blue"), named(draft, "L Blue")]
  expect problem.bad_totals == [BadTotal { variant: named(draft, "S Blue"), sum: -50 }]
}

test "a bad total stays apart if its answer's rival is blamed, or they compete in nothing offered" {
  var draft = finished_shirts()
  give(edit draft, :price, "S", "-10")
  give(edit draft, :price, "Blue", "10")
  give(edit draft, :price, "L", "70")
  expect summary(draft) == ["low price: S Blue", "rival 70: L Blue"]
  give(edit draft, :price, "Blue", "10")
  draft.offers.set(named(draft, "L Blue"), false)
  expect summary(draft) == ["low price: S Blue"]
}

// The errors that some answer has caused.
fn errors_in(draft: Draft) -> List<Problem> {
  problems_in(draft).filter(problem => problem.cause is not :missing(_))
}

// The offered variants that have an answer, and can't be sold with it.
fn spoiled_in(draft: Draft, field: Field) -> List<Variant> {
  offered = draft.options.variants().filter(variant => draft.offers.has(variant))
  outcomes = offered.map(variant => draft.answers.outcome(field, variant))
  offered.filter(variant => match draft.answers.outcome(field, variant) {
    :missing => false
    :settled(value) => field == :barcode and outcomes.count(it => it == :settled(value)) > 1
    :unreadable(_) | :competing(_) | :out_of_range(_, _) => true
  })
}

fn expect_at_most_one_error(draft: Draft, field: Field) {
  spoiled = spoiled_in(draft, field)
  expected: List<List<Variant>> = if spoiled.is_empty() { [] } else { [spoiled] }
  expect errors_in(draft).map(problem => problem.variants) == expected
}

// Twelve variants, one of which is withdrawn.
fn sleeved_shirts(withdrawn: u8) -> Draft {
  var draft = shirts()
  add_option(edit draft, "Sleeve", ["Short", "Long"])
  draft.offers.set(draft.options.variants()[withdrawn % 12], false)
  draft
}

fn give_if_sound(edit draft: Draft, field: Field, scope: Scope, text: Str) {
  var tried = copy draft
  tried.answers.give(field, scope, text)
  if errors_in(tried).is_empty() { draft = tried }
}

type FewAnswers = List<(u8, u8)> where it.size <= 12

test "one more answer, of any age, makes at most one error, which lists all that it spoils" (
  answers: FewAnswers,
  withdrawn: u8,
) {
  field = each(Field.price, Field.barcode)
  var sound = sleeved_shirts(withdrawn)
  all_scopes = every_scope(sound)

  // A barcode's digits can be read as a price too.
  for (at, text) in answers {
    give_if_sound(edit sound, field, all_scopes[Int(at) % all_scopes.size], codes[text % 6])
  }

  for scope in all_scopes.filter(it => sound.answers.given_for(field, it) is none) {
    for text in [codes[0], "wrong"] {
      for age in 0..=sound.answers.all.size {
        var draft = copy sound
        draft.answers.all.insert(age, Answer { field, scope, text })
        expect_at_most_one_error(draft, field)
      }
    }
  }
}

// The amounts are small, so that answers often agree, cancel out or come to zero.
const amounts: List<Text> = ["1", "3", "5", "+1", "+2", "-1", "-2", "-4"]

test "one more price or weight among extras makes at most one error, which lists all it spoils" (
  answers: FewAnswers,
  withdrawn: u8,
) {
  (field, unit, most) = each(
    (Field.price, "", Field.price.write(Int.max_value())),
    (Field.weight, " g", Field.weight.write(Int.max_value())),
  )

  var sound = sleeved_shirts(withdrawn)
  sound.answers.give(field, [], "5{unit}")
  all_scopes = every_scope(sound)

  // Wide answers meet each other most, so they come up more often.
  drawn_scopes = all_scopes.filter(it => it.size == 1) + all_scopes[1..]
  for (at, amount) in answers {
    give_if_sound(
      edit sound,
      field,
      drawn_scopes[Int(at) % drawn_scopes.size],
      amounts[amount % 8] + unit,
    )
  }

  for scope in all_scopes {
    replaced = sound.answers.given_for(field, scope)
    for text in ["1{unit}", "3{unit}", "-4{unit}", most, "+{most}", "wrong"] {
      // That would take a full answer away, and uncover those that it beat.
      if field.is_extra(text) and replaced?.is_extra() == false { continue }
      var draft = copy sound
      draft.answers.give(field, scope, text)
      expect_at_most_one_error(draft, field)
    }
  }
}
