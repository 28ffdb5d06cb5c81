// Words the results. The columns' widths depend only on the number of nodes, so that each round can
// be printed as it ends.
import ./history { History }
import ./message { Round }
import ./moves { Move }
import ./node { Verdict }
import ./references { Holdings }
import ./simulation { Outcome }

const min_label_width = 9
const number_width = 11

pub fn opening(holdings: [Holdings], budget: Size) -> Text {
  garbage = holdings.sum(held => held.garbage())
  pieces = garbage + holdings.sum(held => held.live)
  label = padded_label("round", holdings.size)
  """
    Start: {counted(pieces, "piece")} on {counted(holdings.size, "node")}, {garbage.with_commas()} of them garbage.
    Budget: {counted(budget, "byte")} a round.

    {row(label, ["live", "bytes sent", "discarded", "garbage", "missed"], "filters")}
    """
}

pub fn round_row(round: Round, outcomes: [Outcome]) -> Text {
  summed_row(padded_label("{round}", outcomes.size), outcomes)
}

pub fn node_row(node: Size, outcomes: [Outcome]) -> Text {
  summed_row(padded_label(node_label(node), outcomes.size), [outcomes[node]])
}

// This and `left_line` make the listing that `--list` asks for. Its lines are bytes, since a file's
// name needn't be UTF-8.
pub fn move_line(history: History, move: Move) -> List<u8> {
  label = match move.kind {
    :discarded => "  discarded"
    :uploaded_again => "  uploaded again"
  }

  piece_line(label, history, move.piece)
}

pub fn left_line(history: History, piece: Size) -> List<u8> { piece_line("Left", history, piece) }

pub fn not_played(events: Size) -> Text {
  "Not played: {counted(events, "event")} after the last round."
}

pub fn closing(lost: Size) -> Text {
  if lost == 0 {
    "No live piece was discarded."
  } else {
    "Failed: {counted(lost, "live piece")} discarded."
  }
}

fn piece_line(label: Str, history: History, piece: Size) -> List<u8> {
  place = history.place_of(piece)
  concat([label, ": ", place.file, " piece {place.number}, node {place.node}\n"])
}

fn summed_row(label: Str, outcomes: [Outcome]) -> Text {
  numbers = [
    outcomes.sum(outcome => outcome.holdings.live),
    outcomes.sum(outcome => outcome.sent_bytes),
    outcomes.sum(outcome => outcome.discarded),
    outcomes.sum(outcome => outcome.holdings.garbage()),
    outcomes.sum(outcome => outcome.holdings.missed),
  ]

  row(label, numbers.map(number => number.with_commas()), filters(outcomes))
}

// Says what became of the messages, as in "8 sent (2 partial), 7 accepted, 1 damaged".
fn filters(outcomes: [Outcome]) -> Text {
  var sent = "{outcomes.count(outcome => outcome.sent_bytes > 0).with_commas()} sent"
  partial = outcomes.count(outcome => outcome.was_sent_partial)
  if partial > 0 { sent.add(" ({partial.with_commas()} partial)") }

  var parts: List<Text> = [sent]
  verdicts = outcomes.flat_map(outcome => outcome.verdicts)
  for kind in Verdict.all {
    count = verdicts.count(verdict => verdict == kind)
    if count > 0 { parts.push("{count.with_commas()} {kind.name}") }
  }

  parts.join(", ")
}

fn node_label(node: Int) -> Text { "  node {node}" }

fn padded_label(label: Str, node_count: Size) -> Text {
  label.pad_end(max(min_label_width, node_label(node_count - 1).size))
}

fn row(label: Str, cells: [Text], note: Str) -> Text {
  "{label} {cells.map(cell => cell.pad_start(number_width)).join(" ")}  {note}"
}

fn counted(count: Int, noun: Str) -> Text {
  "{count.with_commas()} {noun}{if count == 1 { "" } else { "s" }}"
}
