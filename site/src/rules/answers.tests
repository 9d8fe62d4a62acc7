const small = ChoiceId(1)
const large = ChoiceId(2)
const red = ChoiceId(3)
const blue = ChoiceId(4)
const cotton = ChoiceId(5)

fn prices(given: [(Scope, Text)]) -> Answers {
  var answers = Answers {}
  for (scope, text) in given { answers.give(:price, scope, text) }
  answers
}

test "the narrowest answer wins, whenever it was given" {
  answers = prices([([large, red], "30"), ([], "10"), ([large], "20")])
  expect answers.outcome(:price, [small, red]) == :settled(1000)
  expect answers.outcome(:price, [large, blue]) == :settled(2000)
  expect answers.outcome(:price, [red, large]) == :settled(3000)
  expect answers.outcome(:weight, [large, red]) == :missing
}

test "a size and a color compete unless they agree" {
  var answers = prices([([large], "20"), ([red], "25")])
  expect answers.outcome(:price, [large, red]) == :competing(answers.all)
  expect answers.outcome(:price, [small, red]) == :settled(2500)

  answers.give(:price, [red], "R$ 20,00")
  expect answers.outcome(:price, [large, red]) == :settled(2000)
}

test "naming more choices doesn't outrank an answer about a different one" {
  answers = prices([([large, red], "30"), ([cotton], "40")])
  expect answers.outcome(:price, [large, red, cotton]) is :competing(_)
}

test "an unreadable answer doesn't fall back on a wider one, until it's cleared" {
  var answers = prices([([], "10"), ([large], "twenty"), ([large, red], "30")])
  expect answers.outcome(:price, [large, blue]) == :unreadable([answers.all[1]])
  expect answers.outcome(:price, [large, red]) == :settled(3000)

  answers.give(:price, [large], "")
  expect answers.outcome(:price, [large, blue]) == :settled(1000)
}

test "extras add up, and neither beat nor compete with anything" {
  answers =
    prices([([], "10"), ([large], "20"), ([red], "+3"), ([large, red], "-1"), ([cotton], "+3")])
  expect answers.outcome(:price, [small, red]) == :settled(1300)
  expect answers.outcome(:price, [large, red]) == :settled(2200)
  expect answers.outcome(:price, [large, red, cotton]) == :settled(2500)
}

test "a full answer beats just the extras whose choices it names" {
  answers = prices([([red], "+3"), ([cotton], "+1"), ([large, red], "30")])
  expect answers.outcome(:price, [large, red, cotton]) == :settled(3100)
  expect answers.outcome(:price, [small, red, cotton]) == :missing
}

test "an extra is added once to full answers that agree, and is no part of their contest" {
  var answers = prices([([large], "20"), ([red], "20"), ([cotton], "+1")])
  expect answers.outcome(:price, [large, red, cotton]) == :settled(2100)
  answers.give(:price, [red], "21")
  expect answers.outcome(:price, [large, red, cotton])
    == :competing([answers.all[0], answers.all[2]])
}

test "an extra for everything is bad, and gives way to a full answer" {
  answers = prices([([], "+5"), ([large], "20"), ([red], "+1")])
  expect answers.all[0].reading() == :bad(:nothing_to_add_to)
  expect answers.outcome(:price, [small, red]) == :unreadable([answers.all[0]])
  expect answers.outcome(:price, [large, red]) == :settled(2100)
}

test "only the whole total has to be above zero" {
  answers = prices([([], "10"), ([red], "-15"), ([large], "+5"), ([cotton], "+0,01")])
  expect answers.outcome(:price, [small, red]) == :out_of_range(-500, [answers.all[0]])
  expect answers.outcome(:price, [large, red]) == :out_of_range(0, [answers.all[0]])
  expect answers.outcome(:price, [large, red, cotton]) == :settled(1)
}
