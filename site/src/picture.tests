// What the canvas shows of the house, the pins, the chinchilla and the trails.
import test_tabs { wait }
import ./helpers { brightness_at, choose, choose_house, color_at, open_game, pay_visit, picture }
import ./paint/camera { project }
import ./rules/houses { House }
import ./rules/launch { Launch }
import ./rules/samples { played, sample_launches }
import ./rules/vector { at }

with test_tabs

test "the house is drawn with a wall between two rooms, and a gap for their doorway" {
  tab = open_game()
  wall = color_at(tab, 280.0, 560.0)
  doorway = color_at(tab, 280.0, 478.0)
  expect (wall.r, wall.g, wall.b) == (236, 211, 162) and doorway.r < 200
}

test "every doorway has a dark rug, whose arrow points through it" {
  house = each(House.cottage, House.townhouse, House.manor)
  plan = house.plan()
  tab = open_game()
  choose_house(tab, house)
  tab.type("Aim", "85")
  tab.type("Throw", "1")
  wait(500ms)
  for door in plan.doors {
    is_side_door = plan.room_at(door - at(1.0, 0.0)) != plan.room_at(door + at(1.0, 0.0))
    (middle, through) = if is_side_door {
      (door - at(0.0, 9.0), at(1.0, 0.0))
    } else {
      (door, at(0.0, 1.0))
    }

    beside = project(middle + through.turned_right() * 18.0)
    rug = color_at(tab, beside.x, beside.y)
    expect rug.r > rug.g + 30 and rug.g < 110
    expect brightness_at(tab, project(middle + through * 8.0)) > 520
  }
}

test "the best pin is gold, and a penalty pin is black" {
  tab = open_game()
  gold = color_at(tab, 420.0, 136.0)
  black = color_at(tab, 150.0, 191.0)
  expect gold.r > 220 and gold.g > 180 and gold.b < 130
  expect max(black.r, black.b) < 90
}

test "the dust is swept where the tip went, and left alone elsewhere" {
  launch = Launch { tip: :cork, aim: 0, throw: 10 }
  trail = played(:cottage, [launch]).visits[0].trail
  swept = [trail[8], trail[14], trail[20]].map(point => project(point))
  untouched = at(370.0, 560.0)
  expect trail.all(point => project(point).distance_to(untouched) > 8.0)

  tab = open_game()
  choose(tab, launch)
  dust = brightness_at(tab, untouched)
  tab.click("Launch")
  wait(3s)
  expect swept.all(place => brightness_at(tab, place) < dust - 100)
  expect brightness_at(tab, untouched) == dust
}

test "the picture and its description show the fallen pins and the woken chinchilla" {
  tab = open_game()
  expect picture(tab) == "The cottage, with 18 pins standing and the chinchilla asleep"

  // Her head comes up to here when she sits, and this is the pink pin that the top will hit.
  (head, pin) = (at(420.0, 296.0), at(355.0, 216.0))
  expect brightness_at(tab, head) < 450 and brightness_at(tab, pin) > 500
  pay_visit(tab, sample_launches[0])
  wait(2s)
  expect picture(tab) == "The cottage, with 11 pins standing and the chinchilla awake"
  expect brightness_at(tab, head) > 550 and brightness_at(tab, pin) < 450
}

test "an earlier trail still shows after the next launch, though more faintly" {
  launch = Launch { tip: :cork, aim: 0, throw: 10 }
  place = project(played(:cottage, [launch]).visits[0].trail[14])
  tab = open_game()
  tab.type("Aim", "80")
  wait(500ms)
  dust = brightness_at(tab, place)
  pay_visit(tab, launch)
  tab.click("Hurry")
  tab.type("Aim", "80")
  wait(500ms)
  fresh = brightness_at(tab, place)
  tab.click("Launch")
  wait(500ms)
  expect fresh + 30 < brightness_at(tab, place) < dust - 30
}

test "only the latest trail has pale ridges and arrowheads" {
  launch = Launch { tip: :cork, aim: 0, throw: 1 }
  trail = played(:cottage, [launch]).visits[0].trail.map(point => project(point))
  across = (trail[23] - trail[21]).direction().turned_right()
  ridge = trail[22] + across * 3.0
  along = (trail[33] - trail[31]).direction()
  barb = trail[32] - along * 5.0 + along.turned_right() * 3.0

  tab = open_game()
  pay_visit(tab, launch)
  tab.click("Hurry")
  tab.type("Aim", "80")
  wait(500ms)
  expect brightness_at(tab, ridge) > 520 and brightness_at(tab, barb) < 220
  tab.click("Launch")
  wait(500ms)
  expect [ridge, barb].all(place => 300 < brightness_at(tab, place) < 460)
}
