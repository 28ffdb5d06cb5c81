// The command line.
import cli
import settings
import ./city { ClockError, NodeCount }
import ./message { Round }
import ./residents { Percent }
import ./simulation { Interval, Scenario }

// Simulates a city's storage nodes, sweeps them by Bloom filter, and reports the garbage left after
// each round.
pub data Options {
  nodes: NodeCount = 8,  // storage nodes
  // submissions before the first round, of about 6 pieces each (100000 by default)
  submissions: Size? = none,
  activity: Size? = none,      // new submissions in each round (1000 by default)
  withdrawn: Percent? = none,  // the share of drafts that are withdrawn (25 by default)
  rounds: Round = 8,           // rounds of marking and sweeping
  // for each round's messages, as in 900, 64K or 2Mi
  budget: ByteCount = ByteCount { bytes: 200_000 },
  interval: Interval = 24h,      // from the start of one round to the next
  clock_error: ClockError = 5m,  // the most that a node's clock differs from the office's
  faults: Percent = 5,           // the share of messages that the network mishandles
  seed: u64 = 1,                 // chooses the city, the faults and the hashing
  by_node: Bool,                 // add a row for each node
  // events to play in place of a made-up city
  history: cli.FileOrDash? = none,
  list: Bool,  // name a history's pieces that are discarded, uploaded again or left as garbage
}
  where simulation.has_time_to_sweep(interval, clock_error),
    "--clock-error can't be more than a quarter of --interval, or filters could expire unused",
    simulation.fits_the_calendar(interval, rounds),
    "--rounds and --interval make a run that's longer than 18,000 years",
    history is none or submissions is none, "--submissions can't be used with --history",
    history is none or activity is none, "--activity can't be used with --history",
    history is none or withdrawn is none, "--withdrawn can't be used with --history",
    history is not none or not list, "--list needs --history"

pub Options is cli.Cli {
  withdrawn as "--withdrawn PERCENT"
  budget as "--budget BYTES"
  faults as "--faults PERCENT"
}

pub data ByteCount { bytes: Size }

pub ByteCount is Shown {
  fn text(self) -> Text { "{@bytes}" }
}

pub ByteCount is FromText {
  misfit = "must be a number of bytes, such as 900, 64K or 2Mi, and at most 64Pi"

  fn read(text: Str) -> ByteCount? {
    ByteCount { bytes: try Size.of(try settings.SizeBase.decimal.parse_size(text)) }
  }
}

// Three defaults are here and not in Options, which has to know whether they were given.
pub fn Options.scenario(self) -> Scenario {
  Scenario {
    nodes: @nodes,
    submissions: @submissions else 100_000,
    activity: @activity else 1000,
    withdrawn: @withdrawn else 25,
    budget: @budget.bytes,
    interval: @interval,
    clock_error: @clock_error,
    faults: @faults,
    seed: @seed,
    notes_moves: @list,
  }
}
