import ./bloom
import ./city { records }
import ./helpers { BudgetForAFilter, FewNodes, SmallBudget, busy_days, on }
import ./message { KeepList, Terms }
import ./parser { parse }

const quiet = Scenario {
  nodes: 3,
  submissions: 600,
  activity: 0,
  withdrawn: 50,
  budget: 900,
  interval: 24h,
  clock_error: 5m,
  faults: 0,
  seed: 1,
}

fn Simulation.garbage(self) -> Int { @city.audit(Moment.epoch()).sum(held => held.garbage()) }

// This works from the catalog's words alone, with no marks and no counts of holders.
fn Simulation.live_pieces(self) -> Set<Int> {
  var live = Set<Int>()
  for submission in @city.catalog.submissions {
    if submission.status is :withdrawn { continue }
    for attachment in submission.attachments {
      for piece in attachment.first..attachment.end { live.add(piece) }
    }
  }

  live
}

type FewVisits = Int where 0 <= it <= 70

table Clocks | amount: Duration {
  exact      | 0s
  slight     | 5m
  greatest   | 6h
}

test "every rule holds in every round, whatever the scenario" (
  nodes: FewNodes,
  submissions: FewVisits,
  activity: FewVisits,
  withdrawn: Percent,
  budget: SmallBudget,
  error: Clocks,
  faults: Percent,
  seed: u64,
) {
  var simulation = Simulation(Scenario {
    ..quiet,
    nodes,
    submissions,
    activity,
    withdrawn,
    budget,
    clock_error: error.amount,
    faults,
    seed,
  })

  for round in 1..=3 {
    outcomes = simulation.run_round()
    city = simulation.city
    expect city.catalog.submissions.size == submissions + round * activity
    expect outcomes.sum(outcome => outcome.sent_bytes) <= budget

    live = simulation.live_pieces()
    for piece in live { expect city.holds(city.catalog.homes[piece], u64(piece)) }
    for node, outcome in outcomes {
      expect outcome.lost == 0
      if activity == 0 {  // Then the marked pieces are just the live ones.
        expect outcome.was_sent_partial
          == (0 < 8 * (outcome.sent_bytes - 49) < outcome.holdings.live)
      }

      expect outcome.verdicts.has(:accepted) or outcome.discarded == 0
      expect faults > 0 or outcome.verdicts.all(verdict => verdict is :accepted)
      expect outcome.holdings.live == live.count(piece => city.catalog.homes[piece] == node)
      expect outcome.holdings.garbage() == city.stored_counts()[node] - outcome.holdings.live
    }
  }
}

test "with nothing new, each round catches most of what the last one left" {
  var simulation = Simulation(quiet)
  for _ in 0..3 {
    before = simulation.garbage()
    discarded = simulation.run_round().sum(outcome => outcome.discarded)
    expect 0 < simulation.garbage() < before / 2 and discarded == before - simulation.garbage()
  }

  for _ in 0..12 { _ = simulation.run_round() }
  expect simulation.garbage() == 0
}

test "with bytes to spare, small nodes' filters leave under 0.01 pieces each" {
  scenario = Scenario { ..quiet, nodes: 3000, submissions: 3000, withdrawn: 90, budget: 1 << 30 }
  var simulation = Simulation(scenario)
  filters = simulation.run_round().count(outcome => outcome.sent_bytes > 0)
  expect filters > 2000 and simulation.garbage() < filters / 100
}

test "a budget with room for only one filter still cleans every node in the end" {
  var simulation = Simulation(Scenario { ..quiet, submissions: 100, budget: 89 })
  for _ in 0..60 {
    expect simulation.run_round().count(outcome => outcome.sent_bytes > 0) <= 1
  }

  expect simulation.garbage() == 0
}

test "partial filters clean every node in the end, even if half of them are lost" {
  scenario = Scenario { ..quiet, submissions: 100, budget: 53, faults: each(0, 50) }
  var simulation = Simulation(scenario)
  expect simulation.city.audit(Moment.epoch()).all(held => held.live > 32 and held.garbage() > 0)
  for _ in 0..600 {
    expect simulation.run_round().all(outcome => outcome.lost == 0)
  }

  expect simulation.garbage() == 0
}

test "uploads alone are no reason to send a filter" {
  var simulation = Simulation(Scenario { ..quiet, activity: 100, withdrawn: 0 })
  expect simulation.run_round().map(outcome => outcome.sent_bytes) == [0, 0, 0]
}

test "on a wholly faulty network, nothing is accepted and nothing is discarded" {
  var simulation = Simulation(Scenario { ..quiet, submissions: 100, faults: 100, clock_error: 6h })
  before = simulation.garbage()
  var verdicts = Set<Verdict>()
  for _ in 0..20 {
    for outcome in simulation.run_round() { verdicts.extend(outcome.verdicts) }
  }

  expect verdicts == Set.of([Verdict.damaged, :misaddressed, :outdated])
  expect simulation.garbage() == before
}

test "at the greatest clock error, every sweep finishes before its keep list expires" {
  var simulation = Simulation(Scenario { ..quiet, nodes: 20, budget: 1 << 20, clock_error: 6h })
  expect simulation.garbage() > 1000
  _ = simulation.run_round()
  expect simulation.garbage() == 0
}

fn Simulation.clock_offsets(self) -> List<Duration> {
  List.filled_by(@scenario.nodes, node => @city.clock(u32(node), Moment.epoch()) - Moment.epoch())
}

test "clocks disagree by up to the stated error, and half are at its limits" {
  error = each(5m, 6h)
  var simulation = Simulation(Scenario { ..quiet, nodes: 4000, submissions: 0, clock_error: error })
  _ = simulation.run_round()
  offsets = simulation.clock_offsets()
  expect offsets.all(offset => -error <= offset <= error)
  for limit in [-error, error] { expect 900 < offsets.count(offset => offset == limit) < 1100 }
  for quarter in -2..2 {
    (low, high) = (error / 2 * quarter, error / 2 * (quarter + 1))
    expect 425 < offsets.count(offset => low < offset < high) < 575
  }
}

test "a seed gives the same city, residents and clocks under any budget" (
  budget: SmallBudget,
  seed: u64,
) {
  scenario = Scenario { ..quiet, submissions: 100, activity: 20, faults: 30, budget: 0, seed }
  var unswept = Simulation(scenario), swept = Simulation(Scenario { ..scenario, budget })
  for _ in 0..3 {
    _ = unswept.run_round()
    _ = swept.run_round()
    expect records(swept.city.catalog) == records(unswept.city.catalog)
    expect swept.city.catalog.homes == unswept.city.catalog.homes
    expect swept.clock_offsets() == unswept.clock_offsets()
  }
}

test "clocks jump about within a round" {
  var simulation = Simulation(Scenario { ..quiet, nodes: 20, submissions: 0 })
  for tick in 0..ticks_per_round {
    before = simulation.clock_offsets()
    simulation.pass_tick(simulation.plan(), tick)
    expect simulation.clock_offsets() != before
  }
}

// Stands in for a bug. The node accepts a list that keeps nothing, ahead of the next round's own.
pub fn sabotage(edit simulation: Simulation, node: u32, expires: Moment = Moment.epoch() + 1000h) {
  terms = Terms { round: simulation.round + 1, spare_from: expires, expires }
  forged = message.encode(KeepList { node, terms, filter: bloom.build([], 1, 0) })
  expect simulation.city.deliver(node, forged, Moment.epoch()) == :accepted
}

test "a round counts every live piece that a node discards" {
  var simulation = Simulation(quiet)
  held = simulation.city.audit(Moment.epoch())[1]
  sabotage(edit simulation, 1)
  outcomes = simulation.run_round()
  expect held.live > 0 and outcomes.map(outcome => outcome.lost) == [0, held.live, 0]
  expect outcomes[1].discarded == held.garbage() and outcomes[1].holdings == Holdings {}
}

// Round 1 runs from hour 24 to hour 48, so its second quarter is from hour 30 to hour 36.
test "a sweep is spread evenly over the round's second quarter" {
  (expires, quarters_swept) = each((30h, 0), (31h + 30m, 1), (33h, 2), (36h, 4))
  var simulation = Simulation(Scenario { ..quiet, clock_error: 0s })
  before = simulation.city.stored_counts()[0]
  sabotage(edit simulation, 0, Moment.epoch() + expires)
  _ = simulation.run_round()
  swept = before - simulation.city.stored_counts()[0]
  expect 0 <= swept - before * quarters_swept / 4 < ticks_per_phase
}

test "keep lists arrive after the first quarter, so too fast a clock finds them expired" {
  (error, is_late) = each((9h - 1us, false), (9h, true))  // 6h + error against 24h - error
  var simulation = Simulation(Scenario { ..quiet, nodes: 20, budget: 1 << 20, clock_error: error })
  expect simulation.run_round().any(outcome => outcome.verdicts.has(:outdated)) == is_late
}

test "marking goes on while residents upload, and so leaves some live pieces unmarked" {
  var simulation = Simulation(Scenario { ..quiet, activity: 400 })
  pieces_before = simulation.city.catalog.homes.size
  marks = simulation.mark(simulation.plan()).marks
  expect marks.size > pieces_before
  expect simulation.live_pieces().any(piece => marks.get(piece) == false)
}

test "residents visit all through a tick, and not just as it begins" {
  var simulation = Simulation(Scenario { ..quiet, submissions: 0, activity: 640, withdrawn: 100 })
  simulation.pass_tick(simulation.plan(), 0)  // A tick lasts 45 minutes.
  garbage_by = [0m, 15m, 30m, 45m].map(time => {
    simulation.city.audit(Moment.epoch() + time).sum(held => held.missed)
  })

  expect 0 == garbage_by[0] < garbage_by[1] < garbage_by[2] < garbage_by[3] == simulation.garbage()
}

// Round 1 begins at 63us, and each tick lasts 1us but the last, which has 31 more.
test "residents keep their pace in the last tick, even if it's longer than the others" {
  scenario = Scenario { ..quiet, submissions: 0, activity: 640, interval: 63us, clock_error: 0s }
  var simulation = Simulation(scenario)
  _ = simulation.run_round()
  fresh_since = [94us, 95us].map(time => {
    simulation.city.audit(Moment.epoch() + time).sum(held => held.fresh)
  })

  expect fresh_since[0] > 0 and fresh_since[1] == 0
}

test "the seed chooses the clocks and the faults too" {
  scenario = Scenario { ..quiet, nodes: 20, submissions: 0, faults: 50 }
  var first = Simulation(scenario), second = Simulation(Scenario { ..scenario, seed: 2 })
  _ = first.run_round()
  _ = second.run_round()
  expect first.clock_offsets() != second.clock_offsets()

  messages: List<List<u8>> = List.filled(20, [0])
  expect first.network.carry(messages) != second.network.carry(messages)
}

fn playing(text: Str, scenario: Scenario = quiet) -> Simulation {
  Simulation(scenario, parse(text))
}

test "a round has the events up to the next one's start, even if ticks don't divide it" {
  interval = each(1us, 31us, 33us, 1000us, 24h)
  times = [interval - 1us, interval, interval * 2 - 1us, interval * 2]
  lines = List.filled_by(4, file => "{times[file].micros()}us upload a {file} 0")
  var simulation = playing(lines.join("\n"), Scenario { ..quiet, interval, clock_error: 0s })
  expect simulation.city.stored_counts() == [1, 0, 0]
  expect simulation.run_round()[0].holdings == Holdings { live: 3 }
  expect simulation.workload is :recorded(history) and history.unplayed() == 1
}

test "an event that's beyond the calendar is never played" {
  scenario = Scenario { ..quiet, interval: 40_000_000h }
  var simulation = playing("0s upload a f 0\n36000y withdraw a", scenario)
  for _ in 0..2 {
    expect simulation.run_round()[0].holdings == Holdings { live: 1 }
  }

  expect simulation.workload is :recorded(history) and history.unplayed() == 1
}

// With two drafts, marking reaches the second at hour 24 and the first 45 minutes later.
test "a step of marking comes before an event of the same time" {
  (time, discarded) = each(("24h44m59.999999s", 1), ("24h45m", 0))
  var simulation = playing("0s upload a f 0\n0s upload b g 1\n{time} withdraw a")
  expect simulation.run_round().map(outcome => outcome.discarded) == [discarded, 0, 0]
}

test "a step of a sweep comes before an event of the same time" {
  (time, discarded) = each(("29h59m59.999999s", 0), ("30h", 1))
  var simulation = playing("0s upload a f 0\n0s withdraw a\n{time} attach b f")
  outcome = simulation.run_round()[0]
  expect outcome.discarded == discarded and outcome.holdings == Holdings { live: 1 }
}

test "a file that moves to a draft that marking has passed is spared, on any clock" (seed: u64) {
  text = "0s upload a f 0 1 2\n0s upload a g 0 1 2\n0s upload b h 0\n24h attach b f\n24h withdraw a"
  var simulation = playing(text, Scenario { ..quiet, clock_error: 6h, seed })
  expect simulation.run_round().all(outcome => outcome.lost == 0)
  for piece in 0..3 { expect simulation.city.holds(u32(piece), u64(piece)) }
}

type FewPieces = Int where 0 <= it <= 70

// A busy node's garbage is reattached during every marking, so it's always counted and never swept.
data Load { live: FewPieces, garbage: FewPieces, is_busy: Bool }

test "no node with garbage waits more than ten rounds for each node" (
  loads: [Load; 3],
  budget: BudgetForAFilter,
  faults: Percent,
) {
  // Ann's busy draft is the newest, so marking has passed it by the time it's reopened.
  var text = "0s upload kept a 1\n0s upload gone b 2\n0s upload ann c 0\n"
  for node, load in loads {
    if load.live > 0 { text.add("0s upload kept live{node}{on(node, load.live)}\n") }

    draft = if load.is_busy { "ann" } else { "gone" }
    if load.garbage > 0 {
      text.add("0s upload {draft} old{node}{on(node, load.garbage)}\n")
    }
  }

  text.add("0s withdraw gone\n0s withdraw ann\n{busy_days(65, 1)}")

  var simulation = playing(text, Scenario { ..quiet, budget, faults })
  var waits = [0; 3]
  for _ in 1..=65 {
    for node, outcome in simulation.run_round() {
      is_waiting = outcome.sent_bytes == 0 and outcome.holdings.garbage() > 0
      waits[node] = if is_waiting { waits[node] + 1 } else { 0 }
      expect waits[node] < 30
    }
  }
}
