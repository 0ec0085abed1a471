// The prompt, which offers the player their moves, and the answers to one that's refused.
import ./atrium { Action, Atrium, PromiseRefusal, Refusal }
import ./guests { Direction }

// Lists the moves that are legal and would do something.
pub fn write(atrium: Atrium) -> Text {
  var choices = List<Text>()
  for direction in Direction.all {
    if atrium.refusal(:you, :move(direction)) is none {
      choices.push("{key(direction)} {direction.name}")
    }
  }

  boarding = ways_to_board(atrium)
  if boarding.size > 1 {
    for direction in boarding {
      choices.push("o{key(direction)} open going {direction.name}")
    }
  } else if boarding.size == 1 or atrium.owes_stop(:you) {
    choices.push("o open")
  }

  if way_to_let_off_only(atrium) is some(direction) {
    choices.push("o{key(direction)} let off only")
  }

  choices.push("w wait")
  "Your move ({choices.join(", ")}):"
}

// Returns the directions that you could open for, and have a guest board.
pub fn ways_to_board(atrium: Atrium) -> List<Direction> {
  Direction.all.filter(direction => {
    atrium.can_take_on(:you, direction) and is_wanted(atrium, direction)
  })
}

// As the last riders get off, opening for the other direction leaves behind a queue that's all
// going one way. Returns that other direction.
fn way_to_let_off_only(atrium: Atrium) -> Direction? {
  spec here = atrium.floor(:you)
  spec wants_up = any fare in atrium.fares { fare.waits_at(here, :up) }
  spec wants_down = any fare in atrium.fares { fare.waits_at(here, :down) }
  spec empties = atrium.load(:you) > 0 and every fare in atrium.fares {
    if fare.rides(:you) { fare.guest.to == here }
  }

  claim (result == some(:up)) == (empties and wants_down and not wants_up)
  claim (result == some(:down)) == (empties and wants_up and not wants_down)
  claim if result is some(direction) { atrium.allows(:you, :open(direction)) }

  if not atrium.owes_stop(:you) or atrium.heading(:you) is not none { return none }
  match (is_wanted(atrium, :up), is_wanted(atrium, :down)) {
    (false, true) => :up
    (true, false) => :down
    else => none
  }
}

// Letting off only leaves your car empty, whatever the rivals do on that turn.
pub proof fn letting_off_takes_nobody(before: Atrium, after: Atrium, actions: [Action; 3]) {
  require way_to_let_off_only(before) is some(direction) and actions[0] == :open(direction)
  require after.carries_out(before, actions)
  claim after.load(:you) == 0
}

// Says whether anyone on your floor is waiting to go this way.
fn is_wanted(atrium: Atrium, direction: Direction) -> Bool {
  atrium.fares.any(fare => fare.waits_at(atrium.floor(:you), direction))
}

table key(direction: Direction) -> Str {
  :up   => "u"
  :down => "d"
}

pub table explain(refusal: Refusal) -> Str {
  :stop_owed    => "A rider wants this floor, so you have to open first."
  :reversing    => "You can't reverse while a rider still needs to go farther."
  :end_of_shaft => "The shaft ends here."
}

pub fn explain_promise(refusal: PromiseRefusal) -> Text {
  match refusal {
    :already_promised(name) => "You've already promised {name}."
    :nobody_waiting => "Nobody of that name is waiting."
  }
}
