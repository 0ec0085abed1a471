// The report that ends a shift, with scores and waiting times.
import unicode
import ./atrium { Atrium, Car, bell }
import ./shafts { dollars }

pub fn write(atrium: Atrium) -> Text {
  claim result.ends_with(verdict(atrium))

  ranking = Car.all.sorted_by(car => -atrium.score(car))
  var rows: List<List<Text>> = [
    ["Operator", "Tips", "Fees", "Score", "Guests", "Average wait", "Longest wait"],
  ]
  for car in ranking { rows.push(row(atrium, car)) }

  results = unicode.format_table(rows, [:left, :right, :right, :right, :right, :right, :right])
  "The shift is over. Waits are in turns.\n{results}{left_waiting(atrium)}\n{verdict(atrium)}"
}

fn row(atrium: Atrium, car: Car) -> List<Text> {
  waits = atrium.fares.filter_map(fare => {
    :delivered(ride, _) = fare.status else return none
    if ride.car == car { ride.boarded - fare.guest.arrives } else { none }
  })

  earnings: List<Text> = [
    car.operator,
    dollars(atrium.tips(car)),
    dollars(atrium.fees(car)),
    dollars(atrium.score(car)),
    "{waits.size}",
  ]
  longest = waits.max() else return earnings + ["-", "-"]
  earnings + [average(waits.sum(), waits.size).text(), "{longest}"]
}

type Tenths = Decimal(1)

// Returns the average to the nearest tenth, with halves rounded up. It doesn't divide floats, which
// can't hold a half such as 5.35.
fn average(total: Int, count: Int) -> Tenths {
  require total >= 0 and count > 0
  claim (2 * result.units - 1) * count <= 20 * total < (2 * result.units + 1) * count

  Tenths.from_ratio(total, count, :half_up) else panic("no wait is longer than a shift")
}

// A guest who never boarded has waited until the bell.
fn left_waiting(atrium: Atrium) -> Text {
  stranded = atrium.fares
    .filter(fare => fare.status is :waiting)
    .map(fare => "{fare.guest.name} (waited {bell + 1 - fare.guest.arrives})")
  if stranded.is_empty() { return "Every guest was delivered." }
  "Left waiting: {stranded.join(", ")}."
}

fn winners(atrium: Atrium) -> List<Car> {
  claim not result.is_empty()
  claim every car: Car {
    result.has(car) == every other: Car { atrium.score(car) >= atrium.score(other) }
  }

  Car.all.filter(car => Car.all.all(other => atrium.score(other) <= atrium.score(car)))
}

fn verdict(atrium: Atrium) -> Text {
  spec you = atrium.score(:you)
  spec otis = atrium.score(:otis)
  spec vera = atrium.score(:vera)
  claim (result == "You win!") == (you > max(otis, vera))
  claim (result == "Otis wins.") == (otis > max(you, vera))
  claim (result == "Vera wins.") == (vera > max(you, otis))

  match winners(atrium) {
    [:you] => "You win!"
    [rival] => "{rival.operator} wins."
    else => "It's a tie: {winners(atrium).map(car => car.operator).join(" and ")}."
  }
}
