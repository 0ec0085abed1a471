// These tests type random lines at the real program. A model of the player's side says what each
// line should do, and judges for itself where a trip stops and where Enter opens at the end of one.
import random
import server/scenarios
import ./atrium { Action, Atrium }
import ./commands
import ./guests { Floor }
import ./main { transcript, typed, with_game, without_prompts }
import ./prompt
import ./shift { Shift }
import ./steering { action_of }

// A line, and the input that does the same with no floor number and no Enter.
data Step {
  line: Text,
  spelled_out: Text,
  is_cut_short: Bool = false,      // a rider stopped this trip on its way
  opens_on_arrival: Bool = false,  // this Enter opened at the end of a trip
}

// Returns a step for each prompt of a whole shift.
fn random_steps(seed: Int) -> List<Step> {
  var model = Model { shift: Shift.new(guests.stream(seed)) }, rng = random.new(seed)
  var steps = List<Step>()
  while model.takes_moves() {
    steps.push(
      if rng.below(3) == 0 {
        model.travel(random_floor(model.shift.atrium, edit rng))
      } else {
        line = random_command(model.shift.atrium, edit rng)
        if line == "" { model.enter() } else { model.obey(line) }
      }
    )
  }

  steps
}

// An empty car goes for the newest guest, so that plenty of trips have riders.
fn random_floor(atrium: Atrium, edit rng: random.Rng) -> Floor {
  newest = atrium.fares.last_where(fare => fare.status is :waiting)
  wanted = if atrium.load(:you) == 0 { newest?.guest.from } else { none }
  wanted else rng.between(1, 8)
}

fn random_command(atrium: Atrium, edit rng: random.Rng) -> Text {
  newest = atrium.fares.last_where(fare => fare.status is :waiting)
  anyone = atrium.fares[rng.below(atrium.fares.size)].guest.name
  name = if rng.below(4) == 0 { anyone } else { newest?.guest.name else anyone }
  ["p {name}", "", "", "", "", "o", "u", "d", "w", "h", "x"][rng.below(11)]
}

// `arrived_on` is the latest turn that began with a trip at its floor.
type Model { shift: Shift, arrived_on: Int? = none }

fn Model.takes_moves(self) -> Bool { @shift.atrium.turn <= 60 and not @shift.is_over() }

fn Model.travel(edit self, floor: Floor) -> Step {
  var step = Step { line: "{floor}", spelled_out: "" }
  start = @shift.atrium.turn
  while @shift.atrium.floor(:you) != floor and @takes_moves() {
    here = @shift.atrium.floor(:you)
    action = Action.move(if floor > here { :up } else { :down })
    step.spelled_out.add("{typed(action)}\n")
    stops = @shift.atrium.fares.filter(fare => fare.rides(:you)).map(fare => fare.guest.to)
    if stops.any(stop => (stop - here) * (floor - here) <= 0) {
      step.is_cut_short = @shift.atrium.turn > start
      break
    }

    @shift.play(action)
    if @shift.atrium.floor(:you) == floor { @arrived_on = @shift.atrium.turn }
  }

  step
}

fn Model.enter(edit self) -> Step {
  opens_on_arrival = @arrived_on == @shift.atrium.turn
    and @shift.atrium.promise is none
    and prompt.write(@shift.atrium).contains(" open")
  action = action_of(if opens_on_arrival { "o" } else { "" }, @shift.atrium)
  @shift.play(action)
  Step { line: "", spelled_out: "{typed(action)}\n", opens_on_arrival }
}

// Help, a mistake and a refusal leave the shift as it was.
fn Model.obey(edit self, line: Str) -> Step {
  match commands.parse(line) {
    some(:play(_)) => @shift.play(action_of(line, @shift.atrium)) catch _ {}
    some(:promise(name)) => {
      _ = @shift.make_promise(name) catch _ {}
    }
    else => {}
  }

  Step { line, spelled_out: "{line}\n" }
}

fn as_typed(steps: [Step]) -> Text { steps.map(step => "{step.line}\n").join("") }

fn with_enter_spelled_out(steps: [Step]) -> Text {
  steps.map(step => if step.line == "" { step.spelled_out } else { "{step.line}\n" }).join("")
}

test "in random play, Enter opens where a trip has just arrived, and at no later prompt"
    with scenarios {
  with_game(() => {
    var opened_on_arrival = 0
    for seed in 0..24 {
      steps = random_steps(seed)
      expect transcript(seed, as_typed(steps)) == transcript(seed, with_enter_spelled_out(steps))
      opened_on_arrival += steps.count(step => step.opens_on_arrival)
    }

    expect opened_on_arrival >= 20
  })
}

test "in random play, a trip plays the turns that u or d would, with no prompt on the way"
    with scenarios {
  with_game(() => {
    var cut_short = 0
    for seed in 0..24 {
      steps = random_steps(seed)
      output = transcript(seed, with_enter_spelled_out(steps))
      spelled_out = transcript(seed, steps.map(step => step.spelled_out).join(""))
      expect without_prompts(output).lines().filter(line => not line.contains("already on floor"))
        == without_prompts(spelled_out).lines()
      expect output.count("\nYour move") == steps.size
      cut_short += steps.count(step => step.is_cut_short)
    }

    expect cut_short >= 5
  })
}

// Checks from the output alone that each promise is followed by one line about its end, and that
// their costs add up to your fees in the report. Returns those lines.
fn promise_ends(output: Str) -> List<Text> {
  var ends = List<Text>(), standing: Text? = none, total = 0
  for line in output.lines() {
    if line.strip_prefix("You promise to fetch ") is some(name) {
      expect standing is none
      standing = copy name.trim_suffix(".")
    } else if line.words().list() is ["Promise", "to", name, "kept," | "broken,", "for", cost] {
      expect standing == some(copy name)
      standing = none
      total += cost.trim_prefix("$").trim_suffix(".").to_int() else panic("not an amount")
      ends.push(copy line)
    }
  }

  row = output.lines().last_where(line => line.starts_with("You  ")) else panic("no report")
  expect standing is none and row.words().get(2) == "${total}"
  ends
}

// The input ends after each line in turn, so it also does just after a promise is made or kept.
test "however random play ends, each promise's end is told once, and their costs are your fees"
    with scenarios {
  set_time_limit(120s)
  with_game(() => {
    var kept = 0, given_up = 0, too_late = 0
    for seed in 0..3 {
      var input = ""
      for step in random_steps(seed) {
        input.add("{step.line}\n")
        output = transcript(seed, input)
        for end in promise_ends(output) {
          if end.contains(" kept, ") {
            kept += 1
          } else if output.contains("the rivals work on.\n{end}\n") {
            given_up += 1
          } else {
            expect output.contains("\nThe bell rings!")
            too_late += 1
          }
        }
      }
    }

    expect kept > 0 and given_up > 0 and too_late > 0
  })
}
