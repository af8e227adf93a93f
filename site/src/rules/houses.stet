// The houses that a top can visit.
import ./house { Flooring, Furnishing, Furniture, Plan, Room, Spot }
import ./vector { at }

pub table House | title: Str {
  cottage       | "Cottage"
  townhouse     | "Townhouse"
  manor         | "Manor"
}

pub fn House.plan(self) -> Plan {
  match self {
    :cottage => cottage()
    :townhouse => townhouse()
    :manor => manor()
  }
}

// The rooms make a ring, so either spin leads to the bedroom in the end.
fn cottage() -> Plan {
  Plan {
    rooms: [
      room("Hall", (260.0, 390.0), (540.0, 680.0), :oak),
      room("Kitchen", (0.0, 310.0), (260.0, 680.0), :tiles),
      room("Parlor", (540.0, 350.0), (800.0, 680.0), :cherry),
      room("Pantry", (0.0, 0.0), (260.0, 310.0), :slate),
      room("Study", (540.0, 0.0), (800.0, 350.0), :oak),
      room("Bedroom", (260.0, 0.0), (540.0, 390.0), :walnut),
    ],
    doors: [
      at(260.0, 500.0),
      at(540.0, 500.0),
      at(110.0, 310.0),
      at(690.0, 350.0),
      at(260.0, 110.0),
      at(540.0, 110.0),
    ],
    furniture: [
      piece(:tea_table, 680.0, 530.0),
      piece(:barrel, 28.0, 30.0),
      piece(:fern, 774.0, 28.0),
      piece(:fern, 26.0, 652.0),
    ],
    spots: [
      pin(5, 350.0, 450.0),
      pin(5, 450.0, 450.0),
      pin(10, 70.0, 430.0),
      pin(10, 185.0, 385.0),
      pin(10, 150.0, 600.0),
      pin(-10, 115.0, 510.0),
      pin(10, 610.0, 615.0),
      pin(10, 740.0, 615.0),
      pin(10, 620.0, 425.0),
      pin(25, 75.0, 120.0),
      pin(25, 185.0, 225.0),
      pin(-20, 130.0, 170.0),
      pin(25, 615.0, 265.0),
      pin(25, 725.0, 140.0),
      pin(-20, 675.0, 200.0),
      pin(50, 335.0, 200.0),
      pin(50, 465.0, 200.0),
      pin(100, 400.0, 105.0),
    ],
    basket: at(400.0, 336.0),
  }
}

// A straight shot up the stairs is the short way to the attic, and next door to the nursery.
fn townhouse() -> Plan {
  Plan {
    rooms: [
      room("Hall", (0.0, 480.0), (800.0, 680.0), :tiles),
      room("Dining room", (0.0, 240.0), (300.0, 480.0), :cherry),
      room("Stairs", (300.0, 240.0), (500.0, 480.0), :oak),
      room("Music room", (500.0, 240.0), (800.0, 480.0), :walnut),
      room("Nursery", (0.0, 0.0), (280.0, 240.0), :oak),
      room("Landing", (280.0, 0.0), (520.0, 240.0), :cherry),
      room("Attic", (520.0, 0.0), (800.0, 240.0), :slate),
    ],
    doors: [
      at(120.0, 480.0),
      at(400.0, 480.0),
      at(680.0, 480.0),
      at(300.0, 350.0),
      at(500.0, 350.0),
      at(400.0, 240.0),
      at(280.0, 110.0),
      at(520.0, 110.0),
    ],
    furniture: [
      piece(:tea_table, 135.0, 345.0),
      piece(:fern, 26.0, 652.0),
      piece(:fern, 774.0, 652.0),
      piece(:barrel, 772.0, 30.0),
    ],
    spots: [
      pin(5, 220.0, 570.0),
      pin(5, 580.0, 570.0),
      pin(10, 60.0, 305.0),
      pin(10, 225.0, 305.0),
      pin(10, 220.0, 415.0),
      pin(-20, 400.0, 365.0),
      pin(10, 580.0, 305.0),
      pin(10, 660.0, 345.0),
      pin(10, 740.0, 305.0),
      pin(25, 345.0, 70.0),
      pin(25, 455.0, 70.0),
      pin(100, 150.0, 125.0),
      pin(50, 205.0, 175.0),
      pin(50, 600.0, 175.0),
      pin(50, 730.0, 170.0),
      pin(-20, 660.0, 115.0),
    ],
    basket: at(54.0, 58.0),
  }
}

// The best pins are in the very middle, which is the last room on either way round.
fn manor() -> Plan {
  Plan {
    rooms: [
      room("Hall", (270.0, 480.0), (530.0, 680.0), :tiles),
      room("Scullery", (0.0, 450.0), (270.0, 680.0), :slate),
      room("Salon", (530.0, 450.0), (800.0, 680.0), :cherry),
      room("Kitchen", (0.0, 210.0), (270.0, 450.0), :tiles),
      room("Library", (530.0, 210.0), (800.0, 450.0), :walnut),
      room("Gallery", (0.0, 0.0), (800.0, 210.0), :oak),
      room("Boudoir", (270.0, 210.0), (530.0, 480.0), :cherry),
    ],
    doors: [
      at(270.0, 580.0),
      at(530.0, 580.0),
      at(100.0, 450.0),
      at(700.0, 450.0),
      at(170.0, 210.0),
      at(630.0, 210.0),
      at(400.0, 210.0),
    ],
    furniture: [
      piece(:barrel, 28.0, 650.0),
      piece(:fern, 774.0, 652.0),
      piece(:fern, 26.0, 28.0),
      piece(:fern, 774.0, 28.0),
      piece(:tea_table, 400.0, 38.0),
    ],
    spots: [
      pin(5, 400.0, 535.0),
      pin(10, 75.0, 555.0),
      pin(10, 200.0, 515.0),
      pin(10, 600.0, 515.0),
      pin(10, 725.0, 555.0),
      pin(15, 65.0, 285.0),
      pin(15, 205.0, 380.0),
      pin(-10, 135.0, 335.0),
      pin(15, 735.0, 285.0),
      pin(15, 595.0, 380.0),
      pin(-10, 665.0, 335.0),
      pin(25, 90.0, 120.0),
      pin(25, 270.0, 75.0),
      pin(25, 530.0, 75.0),
      pin(25, 710.0, 120.0),
      pin(-20, 400.0, 135.0),
      pin(75, 330.0, 300.0),
      pin(75, 470.0, 300.0),
      pin(150, 400.0, 335.0),
    ],
    basket: at(400.0, 428.0),
  }
}

fn room(name: Str, back_left: (F64, F64), front_right: (F64, F64), flooring: Flooring) -> Room {
  (left, back) = back_left
  (right, front) = front_right
  Room { name, left, back, right, front, flooring }
}

fn piece(kind: Furnishing, x: F64, y: F64) -> Furniture { Furniture { kind, position: at(x, y) } }

fn pin(value: Int, x: F64, y: F64) -> Spot { Spot { position: at(x, y), value } }
