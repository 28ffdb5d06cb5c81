// Reads the command line, and words its help and its refusals.
import cli
import settings
import ./city { ClockError, NodeCount }
import ./message { Round }
import ./percent { Percent }
import ./simulation { Interval, Scenario }
import ./times

// Options has to know whether these three were given, so it can't hold their defaults. Its comments
// are the help, and name them with a $ for `reword_help` to fill in.
const default_submissions = 100_000
const default_activity = 1000
const default_withdrawn = 25

// Simulates a city's storage nodes, sweeps them by Bloom filter, and reports the garbage left after
// each round.
pub data Options {
  nodes: NodeCount = 8,  // storage nodes
  // submissions before the first round, of about 6 pieces each ($default_submissions by default)
  submissions: Size? = none,
  // new submissions in each round ($default_activity by default)
  activity: Size? = none,
  // the share of drafts that are withdrawn ($default_withdrawn by default)
  withdrawn: Percent? = none,
  rounds: Round = 8,  // rounds of marking and sweeping
  // for each round's messages, as in 900, 64K or 2Mi
  budget: ByteCount = ByteCount { bytes: 200_000 },
  interval: Interval = 24h,      // from the start of one round to the next
  clock_error: ClockError = 5m,  // the most that a node's clock differs from the office's
  faults: Percent = 5,           // the share of messages that the network mishandles
  seed: u64 = 1,                 // chooses the city, the faults and the hashing
  by_node: Bool,                 // add a row for each node
  // events to play in place of a made-up city
  history: cli.FileOrDash? = none,
  list: Bool,  // name a history's pieces that are discarded, uploaded again or left as garbage
}
  where simulation.has_time_to_sweep(interval, clock_error),
    "--clock-error can't be more than a quarter of --interval, or filters could expire unused",
    simulation.fits_the_calendar(interval, rounds),
    "--rounds and --interval make a run that's longer than 18,000 years",
    history is none or submissions is none, "--submissions can't be used with --history",
    history is none or activity is none, "--activity can't be used with --history",
    history is none or withdrawn is none, "--withdrawn can't be used with --history",
    history is not none or not list, "--list needs --history"

pub Options is cli.Cli {
  withdrawn as "--withdrawn PERCENT"
  budget as "--budget BYTES"
  faults as "--faults PERCENT"
}

pub data ByteCount { bytes: Size }

pub ByteCount is Shown {
  fn text(self) -> Text { "{@bytes}" }
}

pub ByteCount is FromText {
  misfit = "must be a number of bytes, such as 900, 64K or 2Mi, and at most 64Pi"

  fn read(text: Str) -> ByteCount? {
    ByteCount { bytes: try Size.of(try settings.SizeBase.decimal.parse_size(text)) }
  }
}

pub fn Options.scenario(self) -> Scenario {
  Scenario {
    nodes: @nodes,
    submissions: @submissions else default_submissions,
    activity: @activity else default_activity,
    withdrawn: @withdrawn else default_withdrawn,
    budget: @budget.bytes,
    interval: @interval,
    clock_error: @clock_error,
    faults: @faults,
    seed: @seed,
    notes_moves: @list,
  }
}

// Fails if an option is wrong or help is asked for. Pass the failure to `explain`.
pub fn read() -> Options {
  cli.read<Options>("bloomsweep", reject_repeats: true, prints_help: false)
}

// Prints the help or says what's wrong with an option, and returns the exit code.
pub fn explain(e: cli.Error) -> u8 {
  if e.reason is :help {
    for line in e.help { Console.print(reword_help(line.unquoted())) }
    return 0
  }

  // The library would say that it "has to be a length of time", though it is one.
  if is_time_too_large(e) {
    return cli.report(cli.invalid("bloomsweep", "{e.name} is too large"))
  }

  cli.report(e)
}

// The library says that `-` is for "standard input or output", but a history is only ever read.
fn reword_help(line: Str) -> Text {
  line
    .replace("standard input or output", "standard input")
    .replace("$default_submissions", "{default_submissions}")
    .replace("$default_activity", "{default_activity}")
    .replace("$default_withdrawn", "{default_withdrawn}")
}

// The library's error leaves the value out, in case it's a secret, and only gives its position
// among the arguments. That argument is either the value alone, or `--name=value`.
fn is_time_too_large(e: cli.Error) -> Bool {
  e.reason is :bad_duration
    and e.position is some(at)
    and times.is_too_large(Env.args()[at].trim_prefix("{e.name}="))
}
