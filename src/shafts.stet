// Draws the three shafts, with the guests who are waiting beside them.
import ./atrium { Atrium, Car, bell, capacity }
import ./guests { Direction, Floor, lobby, top_floor }

// A longer queue goes on to more lines, so that the picture fits in 80 columns.
const guests_per_line = 3

// This is a shaft and the wall beside it, which leaves room above them for any score.
const column_width = 11

const cable = "   :    "
const empty_shaft = "        "

table arrow(direction: Direction?) -> Str {
  some(:up)   => "^"
  some(:down) => "v"
  none        => " "
}

pub fn draw(atrium: Atrium) -> Text {
  clock = if atrium.is_boarding() { "Turn {atrium.turn} of {bell}" } else { "After the bell" }
  scores = Car.all.map(car => "{car.operator} {dollars(atrium.score(car))}".pad_end(column_width))
  var lines: List<Text> = [clock, "    {scores.join("")}Waiting"]
  for floor in reverse lobby..=top_floor { lines.append(draw_floor(atrium, floor)) }
  lines.map(line => "{line.trim_end()}").join("\n")
}

pub fn dollars(amount: Int) -> Text {
  if amount < 0 { "-${-amount}" } else { "${amount}" }
}

fn draw_floor(atrium: Atrium, floor: Floor) -> List<Text> {
  var queue = List<Text>()
  for place, fare in atrium.fares {
    if fare.status is :waiting and fare.guest.from == floor {
      queue.push(draw_guest(atrium, place))
    }
  }

  shafts = Car.all.map(car => {
    if atrium.floor(car) == floor { draw_car(atrium, car) } else { draw_gap(atrium, car, floor) }
  })

  var lines: List<Text> = ["{floor} | {shafts.join(" | ")} | "]
  for at, guest in queue {
    if at > 0 and at % guests_per_line == 0 {
      lines.push("  | {Car.all.map(car => draw_gap(atrium, car, floor)).join(" | ")} | ")
    }

    lines[lines.size - 1].add(guest.pad_end(12))
  }

  lines
}

// A car hangs from its cable, so the shaft below it is empty.
fn draw_gap(atrium: Atrium, car: Car, floor: Floor) -> Text {
  if floor > atrium.floor(car) { cable } else { empty_shaft }
}

// Shows the floor that each rider wants, nearest first, and a dot for each free place.
fn draw_car(atrium: Atrium, car: Car) -> Text {
  stops = atrium.fares
    .filter(fare => fare.rides(car))
    .map(fare => fare.guest.to)
    .sorted_by(stop => (stop - atrium.floor(car)).abs())
  "[{arrow(atrium.heading(car))} {stops.map(stop => "{stop}").join("").pad_end(capacity, '.')}]"
}

fn draw_guest(atrium: Atrium, place: Size) -> Text {
  guest = atrium.fares[place].guest
  mark = if atrium.promised_place() == place { "*" } else { "" }
  "{guest.name} {arrow(guest.direction())}{guest.to} ${guest.tip(atrium.turn)}{mark}"
}
