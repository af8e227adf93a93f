import ./rules/launch { Launch }
import ./rules/samples { played }

test "the news says what the last visit did" {
  (launch, sentence) = each(
    (Launch { tip: :cork, aim: 24 }, "The rim is down. That visit scored 70."),
    (Launch { tip: :cork, aim: 40, throw: 6 }, "The rim is down. That visit lost 35."),
    (Launch { tip: :cork, aim: 22, throw: 2 }, "The rim is down. That visit scored nothing."),
  )

  expect news(played(:cottage, [launch])) == sentence
}

test "any number can be written, and reads back as itself" (value: Int) {
  written = number(value)
  expect not written.has('-') and written.replace("−", "-").to_int() == value
}

test "a verdict says who won, and by how much" {
  expect verdict(175, 175) == "You tied with your friend's 175."
  expect verdict(5, -20) == "You won by 25, against your friend's −20."
  expect verdict(-20, 0) == "You lost by 20, against your friend's 0."
}
