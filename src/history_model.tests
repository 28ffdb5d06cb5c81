// Plays generated histories, and judges each round by a model that has no catalog, marks or counts.
import ./city { Move }
import ./history { parse }
import ./residents { Percent }
import ./simulation { Scenario, Simulation }

type Few = Int where 0 <= it <= 2
type Deed = upload(extra_pieces: Few) | attach(file: Few) | publish | withdraw

// Marking and sweeping take a step every 45 minutes, so events often fall at the same time as one.
table Wait | length: Duration {
  instant  | 0s
  tick     | 45m
  phase    | 6h
  day      | 24h
}

// A desk has one draft at a time, so that a few drafts are open at once.
data Step { wait: Wait, desk: Few, deed: Deed }

type Model {
  text: Text = "",  // the history so far
  time: Duration = 0s,
  closed_at_desk: [Int; 3] = [0; 3],
  live_drafts: Map<Text, List<Int>> = Map(),  // the pieces of each one that isn't withdrawn
  files: List<List<Int>> = [],
  homes: List<u32> = [],
  last_attached: Map<Int, Duration> = Map(),
}

// A step that would make a bad line only waits.
fn Model.follow(edit self, step: Step) {
  @time += step.wait.length
  draft = "{step.desk}.{@closed_at_desk[step.desk]}"
  match step.deed {
    :upload(extra_pieces) => {
      pieces = List.filled_by(1 + extra_pieces, at => @homes.size + at)
      for piece in pieces { @homes.push(u32(piece / 2 % 3)) }
      nodes = pieces.map(piece => "{@homes[piece]}").join(" ")
      @text.add("{@time} upload {draft} {@files.size} {nodes}\n")
      @files.push(pieces)
      @attach(draft, pieces)
    }
    :attach(file) if file < @files.size => {
      @text.add("{@time} attach {draft} {file}\n")
      @attach(draft, @files[file])
    }
    :publish if @live_drafts.has(draft) => {
      @text.add("{@time} publish {draft}\n")
      @closed_at_desk[step.desk] += 1
    }
    :withdraw if @live_drafts.has(draft) => {
      @text.add("{@time} withdraw {draft}\n")
      @closed_at_desk[step.desk] += 1
      @live_drafts.swap_remove(draft)
    }
    else => {}
  }
}

fn Model.attach(edit self, draft: Str, pieces: [Int]) {
  @live_drafts.get_or_insert(draft, []).extend(pieces)
  for piece in pieces { @last_attached[piece] = @time }
}

fn Model.is_live(self, piece: Int) -> Bool { @live_drafts.any((_, pieces) => pieces.has(piece)) }

fn model_before(end: Duration, steps: [Step]) -> Model {
  var model = Model {}
  for step in steps {
    if model.time + step.wait.length >= end { break }
    model.follow(step)
  }

  model
}

// Returns the moves of all the rounds.
fn check_rounds(steps: [Step], scenario: Scenario) -> List<Move> {
  var simulation =
    Simulation(scenario, parse(model_before(Duration.from_seconds(1 << 40), steps).text))
  var missing = Set<Int>(), all_moves = List<Move>()
  for round in 1..=5 {
    outcomes = simulation.run_round()
    moves = simulation.take_moves()
    model = model_before(24h * (round + 1), steps)

    // The model can't know what a filter keeps, so it follows the moves, and checks them on the
    // nodes.
    for move in moves {
      expect missing.has(move.piece) == (move.kind is :uploaded_again)
      if move.kind is :discarded {
        missing.add(move.piece)
      } else {
        missing.swap_remove(move.piece)
      }
    }

    var garbage = List<Int>()
    for piece, home in model.homes {
      is_held = simulation.city.holds(home, u64(piece))
      expect is_held == not missing.has(piece)
      if model.is_live(piece) or model.last_attached[piece] >= 24h * round { expect is_held }
      if is_held and not model.is_live(piece) { garbage.push(piece) }
    }

    expect simulation.city.garbage() == garbage
    expect moves.map(move => move.piece).is_sorted()
    for node, outcome in outcomes {
      expect outcome.lost == 0
      expect outcome.discarded
        == moves.count(move => move.kind is :discarded and model.homes[move.piece] == node)
    }

    all_moves.extend(moves)
  }

  all_moves
}

const plain = Scenario {
  nodes: 3,
  submissions: 0,
  activity: 0,
  withdrawn: 0,
  budget: 1000,
  interval: 24h,
  clock_error: 0s,
  faults: 0,
  seed: 1,
  notes_moves: true,
}

type SmallBudget = Int where 50 <= it <= 200

test "any history loses nothing live or recent, and its moves and garbage are true" (
  steps: List<Step>,
  budget: SmallBudget,
  clock_error: Few,
  faults: Percent,
  seed: u64,
) {
  _ = check_rounds(steps, Scenario { ..plain, budget, clock_error: 3h * clock_error, faults, seed })
}

test "a piece that's swept and reattached every day has two moves in each round" {
  upload = Step { wait: :instant, desk: 0, deed: :upload(0) }
  withdraw = Step { wait: :instant, desk: 0, deed: :withdraw }
  wait = Step { ..withdraw, wait: :phase }
  var all: List<Step> = [upload, withdraw, wait, wait]
  for _ in 0..5 {
    all.extend([Step { wait: :day, desk: 0, deed: :attach(0) }, withdraw])
  }

  expect check_rounds(all, plain).size == 10
}
