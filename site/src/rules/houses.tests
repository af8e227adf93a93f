import ./house { depth, doorstep, find_contact, width }
import ./vector { Vector }

fn room_name(plan: Plan, point: Vector) -> Text {
  plan.room_at(point)?.name else panic("the point is outside the house")
}

// How many doorways lie between the doorstep and each room that can be reached.
fn distances(plan: Plan) -> Map<Text, Int> {
  var found = Map<Text, Int>()
  found[room_name(plan, doorstep)] = 0
  for distance in 0..plan.rooms.size {
    for door in plan.doors {
      sides = [room_name(plan, door - at(1.0, 1.0)), room_name(plan, door + at(1.0, 1.0))]
      if not sides.any(side => found.get(side) == distance) { continue }
      for side in sides { _ = found.get_or_insert(side, distance + 1) }
    }
  }

  found
}

test "the rooms cover the board without overlapping" {
  plan = each(House.all).plan()
  for x in 0..80 {
    for y in 0..68 {
      point = at(F64(x) * width / 80.0, F64(y) * depth / 68.0)
      expect plan.rooms.count(room => room.has(point)) == 1
    }
  }
}

test "every room can be reached, through doorways that nothing blocks" {
  plan = each(House.all).plan()
  expect distances(plan).size == plan.rooms.size
  expect plan.doors.all(door => find_contact(plan.obstacles(), door, 45.0) is none)
}

test "the further a room is from the door, the more its pins are worth" {
  plan = each(House.all).plan()
  doorways = distances(plan)
  prizes = plan.spots.filter(spot => spot.value > 0)
  for near in prizes {
    for far in prizes {
      if doorways[room_name(plan, near.position)] < doorways[room_name(plan, far.position)] {
        expect near.value < far.value
      }
    }
  }
}

test "the chinchilla sleeps in one of the furthest rooms" {
  plan = each(House.all).plan()
  doorways = distances(plan)
  expect doorways.values().max() == doorways[room_name(plan, plan.basket)]
}

test "pins stand clear of the walls, the doorstep and each other" {
  plan = each(House.all).plan()
  for spot in plan.spots {
    // There's room for a whole top between a wall and a pin's edge, so it never touches both.
    expect find_contact(plan.obstacles(), spot.position, 40.0 + 9.0) is none
    expect spot.position.distance_to(doorstep) > 80.0
    expect plan.spots.count(other => other.position.distance_to(spot.position) < 50.0) == 1
  }
}
