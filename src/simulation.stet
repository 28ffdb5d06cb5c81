// Runs the rounds. A round is cut into ticks, and residents are active in all of them:
//
//   first quarter   the office marks, and then sends its messages
//   second quarter  the nodes sweep
//   second half     slack, so that a sweep ends before its keep list expires, even on a fast clock
import random { Rng }
import ./catalog { SubmissionId }
import ./city { City, ClockError, NodeCount }
import ./history { History }
import ./marking { Marking }
import ./message { Round }
import ./moves { Move }
import ./network { Delivery, Network }
import ./node { Verdict }
import ./office { Plan }
import ./percent { Percent }
import ./references { Holdings }
import ./turns { Turns }
import ./waits { Waits }
import ./workload { Period, Workload }

const ticks_per_phase = 8
const ticks_per_round = 4 * ticks_per_phase

pub type Interval = Duration where it > 0s, "has to be more than 0s"

pub data Scenario {
  nodes: NodeCount,
  submissions: Size,  // before the first round
  activity: Size,     // submissions in each round
  withdrawn: Percent,
  budget: Size,
  interval: Interval,
  clock_error: ClockError,
  faults: Percent,
  seed: u64,
  notes_moves: Bool = false,
}

// A keep list expires early by the clock error, and a fast clock takes as much again off the slack.
pub fn has_time_to_sweep(interval: Duration, clock_error: Duration) -> Bool {
  clock_error <= interval / 4
}

// Round n begins after n intervals, and a fast clock may run on into the round after the last.
pub fn fits_the_calendar(interval: Duration, rounds: Round) -> Bool {
  Moment.checked_from_micros((interval * (Int(rounds) + 2)).micros()) is not none
}

// What happened to one node in a round, and what it held at the end.
pub data Outcome {
  sent_bytes: Size = 0,
  was_sent_partial: Bool = false,
  verdicts: List<Verdict> = [],  // on the messages that reached it
  discarded: Size = 0,           // garbage
  lost: Size = 0,                // live pieces that it discarded
  holdings: Holdings = Holdings {},
}

// The office only hands over bytes, so this decodes them as a node would. The report then describes
// what was really sent, before the network could damage it.
fn Outcome.note_sent(edit self, bytes: [u8]) {
  @sent_bytes = bytes.size
  @was_sent_partial = message.decode(bytes) is some(list) and list.filter.is_partial()
}

pub type Simulation {
  scenario: Scenario,
  pub readonly city: City,
  pub readonly workload: Workload,
  network: Network,
  clock_rng: Rng,
  round: Round = 0,
  turns: Turns = Turns(),
  waits: Waits,
}
  claim @city.clock_error == @scenario.clock_error and @city.node_count() == @scenario.nodes
  claim @waits.last_served.size == @scenario.nodes

  // Every round has the same budget and clock error, and counts its hashing from the same seed.
  claim every method { @scenario == old @scenario }

// Each part draws its own random numbers, so a seed gives the same city under any budget or faults.
pub fn Simulation.new(scenario: Scenario, take history: History? = none) -> Simulation {
  claim result.is_between_rounds()
  claim result.scenario == scenario

  var city = City(scenario.nodes, scenario.clock_error, scenario.notes_moves)
  var workload = Workload(history, random.stream(scenario.seed, 0), scenario.withdrawn)
  workload.play(edit city, before_round_1(scenario))

  network = Network(random.stream(scenario.seed, 1), scenario.faults)
  clock_rng = random.stream(scenario.seed, 2)
  Simulation { scenario, city, workload, network, clock_rng, waits: Waits(scenario.nodes) }
}

// The made-up submissions that a city begins with are all made at once.
fn before_round_1(scenario: Scenario) -> Period {
  start = Moment.epoch()
  Period { start, end: start + scenario.interval, visits: scenario.submissions, spread: 0s }
}

// Returns an Outcome for each node.
pub fn Simulation.run_round(edit self) -> List<Outcome> {
  proved require @is_between_rounds()
  claim @is_between_rounds()
  claim @round == old @round + 1

  // A piece that's uploaded or reattached in a round outlasts it, even if its draft is withdrawn.
  // Reopening a draft reattaches all of its pieces.
  claim every id: SubmissionId {
    every piece: Size {
      if @city.catalog.times_attached(id, piece) > (old @city.catalog).times_attached(id, piece) {
        @city.stored_at(piece) is not none
      }
    }
  }

  // Nodes only sweep against this round's keep lists, whose hashing no other round has.
  claim before City.sweep(city, _, _) {
    every node: Size {
      if city.keep_list(node) is some(list) {
        list.terms.round == old @round + 1
          and list.filter.seed == office.hash_base(old @scenario.seed) +% u64(list.terms.round)
      }
    }
  }

  // The messages that the network is given fit the budget together.
  claim before Network.carry(_, messages) {
    messages.sum(bytes => bytes.size) <= old @scenario.budget
  }

  claim Network.carry.calls.size == 1

  // A node with garbage gets a filter within ten rounds for each node, if the budget can buy one.
  claim if @scenario.budget >= 50 {
    every node in 0..@scenario.nodes { @round - @waits.last_served[node] < 10 * @scenario.nodes }
  }

  // Each outcome gives the live pieces and the garbage that are really on its node.
  claim result.size == @scenario.nodes
  claim every node, outcome in result { @city.is_described_by(node, outcome.holdings) }

  @round += 1
  plan = @plan()
  var outcomes = List.filled(@scenario.nodes, Outcome {})
  @deliver(@network.take_delayed(), plan.began, edit outcomes)
  prove has_no_keep_lists(@city)
  marking = @mark(plan)
  @send(plan, marking, edit outcomes)
  @sweep(plan, edit outcomes)
  for tick in 2 * ticks_per_phase..ticks_per_round {
    invariant spares_recent(old @city, @city, plan)
    invariant has_no_keep_lists(@city)
    invariant @workload.has_reached(tick_start(plan, tick))

    @pass_tick(plan, tick)
  }

  for node, holdings in @city.audit(plan.began) { outcomes[node].holdings = holdings }
  outcomes
}

pub fn Simulation.take_moves(edit self) -> List<Move> { @city.take_moves() }

fn Simulation.mark(edit self, plan: Plan) -> Marking {
  proved require @workload.has_reached(plan.began)
  claim @workload.has_reached(tick_start(plan, ticks_per_phase))
  claim is_marked_or_recent(@city, result, plan) and result.untraced == 0
  claim @city.follows(old @city, plan.began)

  // It's spread over the ticks, so that residents can race with it.
  spec share = (old @city.catalog).submissions.size.ceil_div(ticks_per_phase)
  claim before Marking.trace(_, _, count) { count <= share }

  var marking = Marking(@city.catalog)
  for tick in 0..ticks_per_phase {
    // This is why residents can race with marking: what they attach behind it becomes recent.
    invariant is_marked_or_recent(@city, marking, plan)
    invariant marking.untraced <= share * (ticks_per_phase - tick)

    marking.trace(@city.catalog, marking.untraced.ceil_div(ticks_per_phase - tick))
    @pass_tick(plan, tick)
  }

  marking
}

fn Simulation.send(edit self, plan: Plan, marking: Marking, edit outcomes: [Outcome]) {
  proved require plan.clock_error == @city.clock_error
  proved require has_no_keep_lists(@city) and @network.delayed.is_empty()
  proved require is_marked_or_recent(@city, marking, plan)
  proved require @has_turns_in_time(plan.round - 1) and plan.budget == @scenario.budget
  claim @has_turns_in_time(plan.round)
  claim has_safe_keep_lists(@city, plan)
  claim spares_recent(old @city, @city, plan)
  claim every late in @network.delayed {
    is_outdated_from(late.bytes, plan.next_begins, plan.clock_error)
  }

  stored = @city.stored_counts()
  messages = office.messages(plan, @city.catalog, marking, stored, edit @turns)
  @waits.record(plan.round, messages, @city.catalog, marking, stored)
  for node, bytes in messages { outcomes[node].note_sent(bytes) }
  @deliver(@network.carry(messages), tick_start(plan, ticks_per_phase), edit outcomes)
}

fn Simulation.sweep(edit self, plan: Plan, edit outcomes: [Outcome]) {
  proved require plan.clock_error == @city.clock_error and has_safe_keep_lists(@city, plan)
  proved require @workload.has_reached(plan.began)
  claim @workload.has_reached(tick_start(plan, 2 * ticks_per_phase))
  claim has_no_keep_lists(@city)
  claim spares_recent(old @city, @city, plan)

  for tick in ticks_per_phase..2 * ticks_per_phase {
    invariant has_safe_keep_lists(@city, plan)
    invariant spares_recent(old @city, @city, plan)
    invariant tick < 2 * ticks_per_phase or has_no_keep_lists(@city)

    for node, discards in @city.sweep(2 * ticks_per_phase - tick, tick_start(plan, tick)) {
      outcomes[node].discarded += discards.garbage
      outcomes[node].lost += discards.lost
    }

    @pass_tick(plan, tick)
  }
}

fn Simulation.plan(self) -> Plan {
  began = Moment.epoch() + @scenario.interval * Int(@round)
  Plan {
    round: @round,
    began,
    next_begins: began + @scenario.interval,
    clock_error: @scenario.clock_error,
    budget: @scenario.budget,
    seed: @scenario.seed,
  }
}

fn tick_length(plan: Plan) -> Duration { (plan.next_begins - plan.began) / ticks_per_round }

// The tick after the last is the next round's first. So if the ticks don't divide the interval
// evenly, the last one runs on to the round's end.
fn tick_start(plan: Plan, tick: Size) -> Moment {
  claim result >= plan.began

  if tick == ticks_per_round { plan.next_begins } else { plan.began + tick_length(plan) * tick }
}

fn Simulation.deliver(edit self, deliveries: [Delivery], time: Moment, edit outcomes: [Outcome]) {
  claim every piece: Size { @city.stored_at(piece) == (old @city).stored_at(piece) }
  claim every node: Size {
    @city.keep_list(node) == (old @city).keep_list(node)
      or (@city.keep_list(node) is some(list)
        and list.node == node
        and time - @city.clock_error < list.terms.expires
        and any delivery in deliveries { message.decode(delivery.bytes) == list })
  }

  for delivery in deliveries {
    outcomes[delivery.to].verdicts.push(@city.deliver(delivery.to, delivery.bytes, time))
  }
}

// Moves the clocks, and then plays the tick's share of the workload.
fn Simulation.pass_tick(edit self, plan: Plan, tick: Size) {
  proved require tick < ticks_per_round and @workload.has_reached(plan.began)
  claim @workload.has_reached(tick_start(plan, tick + 1))
  claim @city.follows(old @city, plan.began)

  for node in 0..@scenario.nodes { @city.set_clock(u32(node), @draw_clock_offset()) }

  period = Period {
    start: tick_start(plan, tick),
    end: tick_start(plan, tick + 1),
    visits: (@scenario.activity + ticks_per_round - 1 - tick) / ticks_per_round,
    spread: tick_length(plan),
  }

  @workload.play(edit @city, period)
}

// Mistakes would show at the limits of the error, so half of the clocks are at one of those.
fn Simulation.draw_clock_offset(edit self) -> Duration {
  error = @scenario.clock_error
  match @clock_rng.below(4) {
    0 => -error
    1 => error
    else => @clock_rng.between(-error.micros(), error.micros()) * 1us
  }
}

// Every live piece is marked or recent, unless marking has yet to reach its submission.
spec fn is_marked_or_recent(city: City, marking: Marking, plan: Plan) -> Bool {
  every id: SubmissionId {
    every piece: Size {
      if id >= marking.untraced and city.catalog.needs(id, piece) {
        marking.marks.get(piece) == true or city.is_recent(piece, plan.began)
      }
    }
  }
}

// No node's turn is overdue, no sweep is under way, a message that's still in the network is too
// late for the next round, and no event is left over that would be played in that round with an
// earlier time.
pub spec fn Simulation.is_between_rounds(self) -> Bool {
  next_begins = Moment.epoch() + @scenario.interval * (Int(@round) + 1)
  @has_turns_in_time(@round)
    and @workload.has_reached(next_begins)
    and has_no_keep_lists(@city)
    and every late in @network.delayed {
      is_outdated_from(late.bytes, next_begins, @city.clock_error)
    }
}

// Once `round` has had its messages, each node's turn is due soon enough after it was last served.
spec fn Simulation.has_turns_in_time(self, round: Int) -> Bool {
  @scenario.budget < 50 or every node, last in @waits.last_served {
    @turns.deadline(node, @scenario.nodes, round) <= last + 10 * @scenario.nodes
  }
}

spec fn has_no_keep_lists(city: City) -> Bool {
  every node: Size { city.keep_list(node) is none }
}

// Whether a message has expired by the office's time `time`, even on the slowest clock.
spec fn is_outdated_from(bytes: [u8], time: Moment, clock_error: Duration) -> Bool {
  if message.decode(bytes) is some(list) { list.terms.expires <= time - clock_error } else { true }
}

// Every keep list is this round's, and keeps all of its node's live pieces that aren't recent.
spec fn has_safe_keep_lists(city: City, plan: Plan) -> Bool {
  every node: Size {
    if city.keep_list(node) is some(list) {
      list.terms == plan.terms() and list.filter.seed == plan.hash_seed() and every piece: Size {
        if city.catalog.is_live(piece)
            and city.catalog.homes.get(piece) is some(home)
            and home == node {
          city.is_recent(piece, plan.began) or list.filter.keeps(u64(piece))
        }
      }
    }
  }
}

// Whatever was recent in `earlier`, or has been attached since, is still recent in `city`.
spec fn spares_recent(earlier: City, city: City, plan: Plan) -> Bool {
  every piece: Size {
    if earlier.is_recent(piece, plan.began)
        or not city.catalog.has_no_new_use(earlier.catalog, piece) {
      city.is_recent(piece, plan.began)
    }
  }
}
