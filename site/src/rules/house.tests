const two_rooms = Plan {
  rooms: [
    Room { name: "Back", left: 0.0, back: 0.0, right: width, front: 300.0, flooring: :oak },
    Room { name: "Front", left: 0.0, back: 300.0, right: width, front: depth, flooring: :oak },
  ],
  doors: [at(600.0, 300.0), at(200.0, 300.0)],
  furniture: [Furniture { kind: :tea_table, position: at(400.0, 500.0) }],
  spots: [],
  basket: at(100.0, 100.0),
}

test "doorways are cut out of a wall, in whatever order they're listed" {
  between = two_rooms.walls().filter(wall => wall.from.y == 300.0 and wall.to.y == 300.0)
  expect between.map(wall => (wall.from.x, wall.to.x))
    == [(0.0, 148.0), (252.0, 548.0), (652.0, 800.0)]
}

test "a disc touches walls, doorposts, furniture and the basket, but nothing in a doorway" {
  walls = two_rooms.obstacles()
  (center, point, outward) = each(
    (at(400.0, 320.0), at(400.0, 306.0), at(0.0, 1.0)),
    (at(170.0, 300.0), at(154.0, 300.0), at(1.0, 0.0)),
    (at(355.0, 500.0), at(370.0, 500.0), at(-1.0, 0.0)),
    (at(100.0, 150.0), at(100.0, 140.0), at(0.0, 1.0)),
  )

  expect find_contact(walls, center, 20.0) == Contact { point, outward }
  expect find_contact(walls, at(200.0, 300.0), 20.0) is none
}

test "a joint between two lengths of wall feels flat" {
  joined = [
    Wall { from: at(0.0, 0.0), to: at(100.0, 0.0) },
    Wall { from: at(100.0, 0.0), to: at(200.0, 0.0) },
  ]
  expect find_contact(joined, at(110.0, 22.0), 20.0)?.outward == at(0.0, 1.0)
}
