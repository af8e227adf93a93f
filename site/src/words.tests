import ./helpers { played }

test "the news says what the last visit did" {
  (launch, sentence) = each(
    (Launch { tip: :cork, aim: 24 }, "The rim is down. That visit scored 70."),
    (Launch { tip: :cork, aim: 40, throw: 6 }, "The rim is down. That visit lost 35."),
    (Launch { tip: :cork, aim: 22, throw: 2 }, "The rim is down. That visit scored nothing."),
  )

  expect news(played(:cottage, [launch])) == sentence
}

test "any number can be written, and reads back as itself" (value: Int) {
  written = number(value)
  expect not written.has('-') and written.replace("−", "-").to_int() == value
}
