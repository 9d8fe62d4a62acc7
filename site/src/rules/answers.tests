const small = ChoiceId(1)
const large = ChoiceId(2)
const red = ChoiceId(3)
const blue = ChoiceId(4)
const cotton = ChoiceId(5)

fn prices(given: [(Scope, Text)]) -> Answers {
  var answers = Answers {}
  for (scope, text) in given { answers.give(:price, scope, text) }
  answers
}

test "the narrowest answer wins, whenever it was given" {
  answers = prices([([large, red], "30"), ([], "10"), ([large], "20")])
  expect answers.outcome(:price, [small, red]) == :settled(1000)
  expect answers.outcome(:price, [large, blue]) == :settled(2000)
  expect answers.outcome(:price, [red, large]) == :settled(3000)
  expect answers.outcome(:weight, [large, red]) == :missing
}

test "a size and a color compete unless they agree" {
  var answers = prices([([large], "20"), ([red], "25")])
  expect answers.outcome(:price, [large, red]) == :competing(answers.all)
  expect answers.outcome(:price, [small, red]) == :settled(2500)

  answers.give(:price, [red], "R$ 20,00")
  expect answers.outcome(:price, [large, red]) == :settled(2000)
}

test "naming more choices doesn't outrank an answer about a different one" {
  answers = prices([([large, red], "30"), ([cotton], "40")])
  expect answers.outcome(:price, [large, red, cotton]) is :competing(_)
}

test "an unreadable answer doesn't fall back on a wider one, until it's cleared" {
  var answers = prices([([], "10"), ([large], "twenty"), ([large, red], "30")])
  expect answers.outcome(:price, [large, blue]) == :unreadable([answers.all[1]])
  expect answers.outcome(:price, [large, red]) == :settled(3000)

  answers.give(:price, [large], "")
  expect answers.outcome(:price, [large, blue]) == :settled(1000)
}
