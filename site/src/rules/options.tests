fn shirts() -> Options {
  var options = Options()
  size = options.add_option("Size")
  color = options.add_option("Color")
  for name in ["S", "M"] { _ = options.add_choice(size, name) }
  for name in ["Red", "Blue"] { _ = options.add_choice(color, name) }
  options
}

fn labels(options: Options) -> List<Text> {
  options.variants().map(variant => options.label(variant))
}

test "choices multiply into variants" {
  expect labels(shirts()) == ["S · Red", "S · Blue", "M · Red", "M · Blue"]
}

test "a product with no options is one variant, and an empty option changes nothing" {
  expect Options().variants().size == 1

  var options = shirts()
  _ = options.add_option("Voltage")
  expect options.variants() == shirts().variants()
}

test "a variant is the same one after a rename and a reorder" {
  var options = shirts()
  small_blue = options.variants()[1]
  options.rename_choice(small_blue[1], "Navy")
  options.move_choice(small_blue[0], none)
  options.move_option(options.all[1].id, options.all[0].id)
  expect labels(options) == ["Red · M", "Red · S", "Navy · M", "Navy · S"]
  expect options.label(small_blue) == "Navy · S"
  expect scopes.key(options.variants()[3]) == scopes.key(small_blue)
}

test "a name can't be blank or repeated" {
  var options = shirts()
  (color, blue) = (options.all[1].id, options.choices[3].id)
  expect options.add_choice(color, " RED ") fails Refusal.name_taken("Red")
  expect options.rename_choice(blue, "red") fails Refusal.name_taken("Red")
  expect options.rename_option(color, "size") fails Refusal.name_taken("Size")
  expect options.add_option("\u{a0}") fails Refusal.blank_name
  expect options == shirts()

  options.rename_choice(blue, "BLUE")
  expect options.label([blue]) == "BLUE"
}

test "there are at most 250 variants and 5 options" {
  var options = shirts()
  (size, color) = (options.all[0].id, options.all[1].id)
  for number in 3..=125 { _ = options.add_choice(size, "{number}") }
  expect options.variants().size == 250
  expect options.add_choice(size, "126") fails Refusal.too_many_variants
  expect options.add_choice(color, "Green") fails Refusal.too_many_variants

  for name in ["Third", "Fourth", "Fifth"] { _ = options.add_option(name) }
  expect options.add_option("Sixth") fails Refusal.too_many_options
}

test "several names can be typed at once" {
  expect split_names("S,M, L; Café,") == ["S", "M", "L", "Café"]
  expect split_names("1,5 L, 2 L") == ["1,5 L", "2 L"]
  expect split_names(",36,37,") == ["36,37"]
  expect split_names("1,5;2,5") == ["1,5", "2,5"]
  expect split_names("36,37,,38,39 BR") == ["36", "37", "38", "39 BR"]
}

// A part of a typed list. Only `numbers`, which has three or more, is several names.
type Typed = word | decimal(u8, u8) | measure(u8, u8) | numbers(u8, u8, u8, List<u8>)

test "a list is split into the names that it was made from" (parts: List<(Typed, Bool)>) {
  var typed = "", expected = List<Text>()
  for (part, has_space) in parts {
    meant: List<Text> = match part {
      :word => ["Café"]
      :decimal(whole, fraction) => ["{whole},{fraction}"]
      :measure(whole, fraction) => ["{whole},{fraction} L"]
      :numbers(a, b, c, more) => ([a, b, c] + more).map(number => "{number}")
    }

    // A bare comma after a digit could join two parts into one run.
    needs_space = part is :decimal(_, _) | :numbers(_, _, _, _)
    typed += meant.join(",") + if has_space or needs_space { ", " } else { "," }
    expected += meant
  }

  expect split_names(typed) == expected
}

test "saved options aren't read if an id or a name is repeated" {
  saved = json.encode(shirts())
  expect json.try_decode<Options>(saved) == shirts()
  for (was, now) in [
    (`"id":2`, `"id":1`),
    (`"id":6`, `"id":3`),
    ("Color", "Size"),
    ("Blue", "Red"),
  ] {
    expect json.try_decode<Options>(saved.replace(was, now)) is none
  }
}

test "a choice is labeled with its option if another option has one of that name" {
  var options = shirts()
  trim = options.add_option("Trim")
  for name in ["red", "Gold"] { _ = options.add_choice(trim, name) }
  expect labels(options)[..3]
    == ["S · Color: Red · Trim: red", "S · Color: Red · Gold", "S · Blue · Trim: red"]
}

type Name = black | brown | gold | everything
type FewNames = List<Name> where it.size <= 3

test "no two groups of variants have the same label" (a: FewNames, b: FewNames, c: FewNames) {
  var options = Options(), all_scopes: List<Scope> = [[]]
  for (option, names) in [("Frame", a), ("Lens", b), ("Case", c)] {
    id = options.add_option(option)
    choices = Set.of(names).keys().map(name => options.add_choice(id, name.name))
    all_scopes += all_scopes.flat_map(start => choices.map(choice => start + [choice]))
  }

  expect Set.of(all_scopes.map(scope => options.label(scope).lower_ascii())).size == all_scopes.size
}

test "an invisible character doesn't make a name new, or make a blank one a name" {
  var options = shirts()
  color = options.all[1].id
  expect options.add_choice(color, "Red\u{200e}") fails Refusal.name_taken("Red")
  expect options.add_choice(color, "\u{200e}") fails Refusal.blank_name
}
