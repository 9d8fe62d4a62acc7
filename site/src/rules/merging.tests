import ./draft { Draft, Undecided }
import ./helpers { add_option, give, named, shirts }

fn priced(given: [(Text, Text)]) -> Draft {
  var draft = shirts()
  add_option(edit draft, "Sleeve", ["Short", "Long"])
  for (names, text) in given { give(edit draft, :price, names, text) }
  draft
}

// The answers that are left once Color is removed and Blue is kept.
fn keeping_blue(given: [(Text, Text)]) -> List<Text> {
  var draft = priced(given)
  draft.remove_option(draft.options.all[1].id, named(draft, "Blue")[0])
  draft.answers.all.map(it => "{draft.options.label(it.scope)} {it.text}")
}

fn report_on(given: [(Text, Text)]) -> Report {
  draft = priced(given)
  merge(draft.answers, named(draft, "Blue")[0]).report
}

// The variants that stop that removal, without their color.
fn in_the_way(given: [(Text, Text)]) -> Text {
  expect keeping_blue(given) fails Undecided { .. }
  draft = priced(given)
  found = draft.obstacles_to(named(draft, "Blue")[0])
  found.map(it => draft.options.label(it.variant).replace(" · Blue · ", " ")).join(", ")
}

test "an extra is added into the full answers that would now beat it, but not one that did before" {
  expect keeping_blue([("", "10"), ("M", "20"), ("L Blue", "30"), ("Blue", "+1"), ("Red", "+2")])
    == ["Everything R$ 11,00", "M R$ 21,00", "L 30"]
}

test "an extra is added into a full answer that would replace it, and otherwise just loses the name" {
  expect keeping_blue([
    ("", "10"), ("M", "20"), ("M Blue", "-1"), ("L Blue", "+2"), ("L Long", "30"),
  ]) == ["Everything 10", "M R$ 19,00", "L +2", "L · Long R$ 32,00"]
}

test "two extras that land on the same choices are summed, and go if that comes to nothing" {
  expect keeping_blue([("", "10"), ("M", "+2"), ("M Blue", "-3"), ("L Blue", "+4"), ("L", "-4")])
    == ["Everything 10", "M −R$ 1,00"]
}

test "an extra that a kept full answer had beaten goes" {
  expect keeping_blue([("", "10"), ("M", "+2"), ("M Blue", "30")]) == ["Everything 10", "M 30"]
}

test "a merge reports the answers that were overridden, but not the extras that it merged" {
  expect report_on([("", "10"), ("M Blue", "20"), ("Red", "+1")]) == Report {}
  expect report_on([("", "10"), ("Blue", "20"), ("M", "+1"), ("M Blue", "30")])
    == Report { overridden: 2 }
  expect report_on([("", "10"), ("Blue", "+1"), ("M", "+2"), ("M Blue", "-2")])
    == Report { had_extras: true }
}

test "an open question that stays the same doesn't stop the removal" {
  expect keeping_blue([("M", "20"), ("Long", "30"), ("Blue", "+1"), ("L Blue", "+x")])
    == ["M R$ 21,00", "Long R$ 31,00", "L +x"]
  expect keeping_blue([("Blue", "+1")]).is_empty()
}

test "a removal is refused if an extra would reach just one of two rivals, even if they agree" {
  expect in_the_way([("M", "20"), ("Long", each("20", "30")), ("Long Blue", "+1")]) == "M Long"
}

test "a removal is refused if a full answer can't take the extra" {
  expect in_the_way([("", "10"), ("M", each("free", "1", "0,50")), ("Blue", "-1"), ("Long", "+5")])
    == "M Short, M Long"
}

test "a removal is refused if a bad extra would be lost, even where there's no full answer" {
  expect in_the_way([("M", "+x"), ("M Blue", each("+1", "+x"))]) == "M Short, M Long"
  expect in_the_way([("M", each("+1", "10")), ("M Blue", "+x")]) == "M Short, M Long"
}

test "a removal is refused if two extras are too large to sum" {
  most = "92233720368547758,07"
  expect in_the_way([("", "1"), ("M", "-{most}"), ("M Blue", "-{most}")]) == "M Short, M Long"
}
