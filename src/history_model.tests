// Plays generated histories, and judges each round by a model that has no catalog, marks or counts.
import ./catalog { Submission }
import ./helpers { BudgetForAFilter }
import ./moves { Move }
import ./parser { parse }
import ./percent { Percent }
import ./simulation { Scenario, Simulation }

type Few = Int where 0 <= it <= 2
type Deed = upload(extra_pieces: Few) | attach(file: Few) | publish | withdraw | reopen(which: Few)

// Marking and sweeping take a step every 45 minutes, so events often fall at the same time as one.
table Wait | length: Duration {
  instant  | 0s
  tick     | 45m
  phase    | 6h
  day      | 24h
}

// A desk has one draft at a time, so that a few drafts are open at once. If it reopens another, the
// one that it had stays open.
data Step { wait: Wait, desk: Few, deed: Deed }

type Model {
  text: Text = "",  // the history so far
  time: Duration = 0s,
  closed_at_desk: [Int; 3] = [0; 3],
  reopened_at_desk: Map<Int, Text> = Map(),
  drafts: Map<Text, List<Int>> = Map(),  // the pieces of each one, in the order they were opened
  withdrawn: List<Text> = [],            // the latest first
  files: List<List<Int>> = [],
  homes: List<u32> = [],
  last_attached: Map<Int, Duration> = Map(),
}

// A step that would make a bad line only waits.
fn Model.follow(edit self, step: Step) {
  @time += step.wait.length
  draft = @reopened_at_desk.get(step.desk) else "{step.desk}.{@closed_at_desk[step.desk]}"
  match step.deed {
    :upload(extra_pieces) => {
      pieces = List.filled_by(1 + extra_pieces, at => @homes.size + at)
      for piece in pieces { @homes.push(u32(piece / 2 % 3)) }
      nodes = pieces.map(piece => "{@homes[piece]}").join(" ")
      @text.add("{@time} upload {draft} {@files.size} {nodes}\n")
      @files.push(pieces)
      @attach(draft, pieces)
    }
    :attach(file) if file < @files.size => {
      @text.add("{@time} attach {draft} {file}\n")
      @attach(draft, @files[file])
    }
    :publish if @drafts.has(draft) => {
      @text.add("{@time} publish {draft}\n")
      @clear_desk(step.desk)
    }
    :withdraw if @drafts.has(draft) => {
      @text.add("{@time} withdraw {draft}\n")
      @clear_desk(step.desk)
      @withdrawn.insert(0, draft)
    }
    :reopen(which) if not @withdrawn.is_empty() => {
      reopened = @withdrawn.remove(which % @withdrawn.size)
      @text.add("{@time} reopen {reopened}\n")
      for piece in @drafts[reopened] { @last_attached[piece] = @time }
      @reopened_at_desk[step.desk] = reopened
    }
    else => {}
  }
}

fn Model.clear_desk(edit self, desk: Few) {
  @closed_at_desk[desk] += 1
  @reopened_at_desk.swap_remove(desk)
}

fn Model.attach(edit self, draft: Str, pieces: [Int]) {
  @drafts.get_or_insert(draft, []).extend(pieces)
  for piece in pieces { @last_attached[piece] = @time }
}

fn Model.is_live(self, piece: Int) -> Bool {
  @drafts.any((draft, pieces) => not @withdrawn.has(draft) and pieces.has(piece))
}

fn model_before(end: Duration, steps: [Step]) -> Model {
  var model = Model {}
  for step in steps {
    if model.time + step.wait.length >= end { break }
    model.follow(step)
  }

  model
}

fn pieces_of(submission: Submission) -> List<Int> {
  submission.attachments.flat_map(
    file => List.filled_by(file.end - file.first, at => file.first + at)
  )
}

// Returns the moves of all the rounds.
fn check_rounds(steps: [Step], scenario: Scenario) -> List<Move> {
  var simulation =
    Simulation(scenario, parse(model_before(Duration.from_seconds(1 << 40), steps).text))
  var missing = Set<Int>(), all_moves = List<Move>()
  for round in 1..=5 {
    outcomes = simulation.run_round()
    moves = simulation.take_moves()
    model = model_before(24h * (round + 1), steps)

    // The model can't know what a filter keeps, so it follows the moves, and checks them on the
    // nodes.
    for move in moves {
      expect missing.has(move.piece) == (move.kind is :uploaded_again)
      if move.kind is :discarded {
        missing.add(move.piece)
      } else {
        missing.swap_remove(move.piece)
      }
    }

    submissions = simulation.city.catalog.submissions
    expect submissions.map(submission => pieces_of(submission)) == model.drafts.values()
    expect submissions.map(submission => submission.status is :withdrawn)
      == model.drafts.map((draft, _) => model.withdrawn.has(draft))

    var garbage = List<Int>()
    for piece, home in model.homes {
      is_held = simulation.city.holds(home, u64(piece))
      expect is_held == not missing.has(piece)
      if model.is_live(piece) or model.last_attached[piece] >= 24h * round { expect is_held }
      if is_held and not model.is_live(piece) { garbage.push(piece) }
    }

    expect simulation.city.garbage() == garbage
    expect moves.map(move => move.piece).is_sorted()
    for node, outcome in outcomes {
      expect outcome.lost == 0
      expect outcome.discarded
        == moves.count(move => move.kind is :discarded and model.homes[move.piece] == node)
    }

    all_moves.extend(moves)
  }

  all_moves
}

const plain = Scenario {
  nodes: 3,
  submissions: 0,
  activity: 0,
  withdrawn: 0,
  budget: 1000,
  interval: 24h,
  clock_error: 0s,
  faults: 0,
  seed: 1,
  notes_moves: true,
}

test "any history loses nothing live or recent, and its moves and garbage are true" (
  steps: List<Step>,
  budget: BudgetForAFilter,
  clock_error: Few,
  faults: Percent,
  seed: u64,
) {
  _ = check_rounds(steps, Scenario { ..plain, budget, clock_error: 3h * clock_error, faults, seed })
}

test "a piece that's swept and reattached every day has two moves in each round" {
  upload = Step { wait: :instant, desk: 0, deed: :upload(0) }
  withdraw = Step { wait: :instant, desk: 0, deed: :withdraw }
  wait = Step { ..withdraw, wait: :phase }
  var all: List<Step> = [upload, withdraw, wait, wait]
  for _ in 0..5 {
    all.extend([Step { wait: :day, desk: 0, deed: :attach(0) }, withdraw])
  }

  expect check_rounds(all, plain).size == 10
}

// The draft is garbage as round 1 begins, at hour 24. Its sweep is from hour 30 to hour 36.
test "a draft may be reopened at any step of a round, and withdrawn again at once" {
  tick = each(0..32)
  upload = Step { wait: :instant, desk: 0, deed: :upload(2) }
  withdraw = Step { ..upload, deed: :withdraw }
  var all: List<Step> = [upload, upload, Step { ..upload, deed: :attach(0) }, withdraw]
  all.grow_by(32 + tick, Step { ..withdraw, wait: :tick })
  all.push(Step { ..upload, deed: :reopen(0) })
  if each(false, true) { all.push(withdraw) }

  moves = check_rounds(all, Scenario { ..plain, clock_error: each(0s, 6h) })
  came_back = moves.count(move => move.kind is :uploaded_again)
  if tick < 8 { expect came_back == 0 }
  if tick >= 8 { expect came_back > 0 }
  if tick >= 15 { expect came_back == 6 }
}
