// bloomsweep [OPTIONS]
//
// Exits with 1 if a live piece was discarded, which would be a bug, and with 2 for a wrong option,
// or a history that's bad or can't be read.
import io
import ./city { NodeCount }
import ./history { History }
import ./options { Options }
import ./parser { BadLine, Parser }
import ./report
import ./simulation { Simulation }

fn main() -> u8 {
  claim every run(_, _) returned code { result == code }

  chosen = options.read() catch e { return options.explain(e) }
  var recorded: History? = none
  if chosen.history is some(source) {
    recorded = read_history(source.path(), chosen.nodes) catch e {
      return match e {
        BadLine(bad) => io.report(2, "bloomsweep: line {bad.number}: {bad.reason}")
        io.Error(error) => io.report(2, "bloomsweep: can't read --history: {error}")
      }
    }
  }

  var simulation = Simulation(chosen.scenario(), recorded)
  run(edit simulation, chosen)
}

// Reads standard input if there's no path.
fn read_history(path: Path?, nodes: NodeCount) -> History {
  var parser = Parser(nodes)
  io.reader_or_stdin(path).each_line(line => parser.add_line(line))
  parser.finish()
}

// Runs the rounds, prints the report and returns the exit code.
fn run(edit simulation: Simulation, chosen: Options) -> u8 {
  proved require simulation.is_between_rounds()

  Console.print(report.opening(simulation.city.audit(Moment.epoch()), chosen.budget.bytes))

  var lost: Size = 0
  for round in 1..=chosen.rounds {
    outcomes = simulation.run_round()
    lost += outcomes.sum(outcome => outcome.lost)
    Console.print(report.round_row(round, outcomes))
    if chosen.by_node {
      for node in 0..outcomes.size { Console.print(report.node_row(node, outcomes)) }
    }

    moves = simulation.take_moves()
    if chosen.list and simulation.workload is :recorded(recorded) {
      print_lines(moves, move => report.move_line(recorded, move))
    }

    // The office can't plan another round, since it takes it that a node has all its live pieces.
    if lost > 0 { break }
  }

  Console.print("")
  if simulation.workload is :recorded(recorded) {
    if chosen.list {
      print_lines(simulation.city.garbage(), piece => report.left_line(recorded, piece))
    }

    if recorded.unplayed() > 0 { Console.print(report.not_played(recorded.unplayed())) }
  }

  Console.print(report.closing(lost))
  if lost == 0 { 0 } else { 1 }
}

// As with Console.print, output that's lost makes the runtime end the program with an error.
fn print_lines<T>(items: [T], line_for: fn(T) -> List<u8>) {
  io.with_stdout(add => for item in items { add(line_for(item)) }) catch _ {}
}
