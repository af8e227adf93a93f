import ./launch { Launch }
import ./samples { played }

test "only a higher score beats a record" {
  var records = Records {}
  expect not records.enter(:manor, -20) and records.best_in(:manor) == -20
  expect records.enter(:manor, 90) and not records.enter(:manor, 90)
  expect not records.enter(:manor, 85) and records.best_in(:manor) == 90
  expect records.best_in(:cottage) is none
}

test "the cottage's 370 points give stars at 110, 200 and 295" {
  expect [-50, 105, 110, 195, 200, 290, 295].map(score => stars_for(:cottage, score))
    == [0, 0, 1, 1, 2, 2, 3]
}

test "three stars can be earned in every house" {
  (house, launches) = each(
    (
      House.cottage,
      [Launch { tip: :needle, aim: 55, throw: 7 }, Launch { tip: :needle, aim: -55, throw: 3 }],
    ),
    (
      House.townhouse,
      [
        Launch { tip: :needle, spin: :counterclockwise, aim: 10, throw: 3 },
        Launch { tip: :needle, spin: :counterclockwise, aim: -75, throw: 7 },
      ],
    ),
    (
      House.manor,
      [
        Launch { tip: :cork, aim: 65, throw: 7 },
        Launch { tip: :needle, spin: :counterclockwise, aim: -70, throw: 3 },
      ],
    ),
  )

  last = Launch { tip: :needle, spin: :counterclockwise, aim: -80, throw: 3 }
  game = played(house, launches[..] + [last])
  expect game.phase() == :finished and stars_for(house, game.score()) == 3
}
