// Reads a history as the office wrote it down, with one event on each line:
//
//   TIME upload DRAFT FILE NODE...
//   TIME attach DRAFT FILE
//   TIME publish DRAFT
//   TIME withdraw DRAFT
//   TIME reopen DRAFT
import ./catalog { Attachment, Status, SubmissionId }
import ./city { NodeCount }
import ./history { Action, Event, History }
import ./message { NodeId }
import ./times

type Name = List<u8>  // It's any word with no control character, and needn't be UTF-8.

// The words that follow an event's name.
table Operands | count: Size | takes_more: Bool | usage: LogLine {
  draft_only   | 1           | false            | "DRAFT"
  earlier_file | 2           | false            | "DRAFT FILE"
  new_file     | 3           | true             | "DRAFT FILE NODE..."
}

pub data BadLine { number: Size, reason: LogLine }

data Draft { id: SubmissionId, status: Status = :draft }

// Checks a history a line at a time, so that playing it can't go wrong.
pub type Parser {
  nodes: NodeCount,
  line_number: Size = 0,
  drafts: Map<Name, Draft> = Map(),
  files: Map<Name, Attachment> = Map(),
  history: History = History(),
}

pub fn Parser.new(nodes: NodeCount) -> Parser { Parser { nodes } }

// Takes the next line, without its ending.
pub fn Parser.add_line(edit self, line: [u8]) {
  claim if succeeds { has_no_controls(line) }

  @line_number += 1
  if first_control(line) is some(code) {
    fail @bad_line("it has the control character 0x{code.hex(2)}")
  }

  words = line.split_in(blanks).filter(word => not word.is_empty())
  if words.is_empty() or words[0].starts_with("#") { return }

  time = @time(words[0])
  (draft, action) = @apply_action(words)
  @history.add_event(Event { time, draft, action })
}

pub fn Parser.finish(take self) -> History { take @history }

const blanks = ascii_set(" \t")

// Returns the code of the first control character that isn't a tab. The line needn't be UTF-8.
fn first_control(line: [u8]) -> u8? {
  for at, byte in line {
    if byte is 0..=8 | 10..=31 | 127 { return byte }
    if byte == 0xc2 and line.get(at + 1) is some(next) and 0x80 <= next <= 0x9f { return next }
  }

  none
}

fn Parser.time(self, word: [u8]) -> Duration {
  text = word.utf8_lossy()
  time = times.parse(text) else {
    if times.is_too_large(text) { fail @bad_line("the time {text} is too large") }
    fail @bad_line("the time {text} isn't written like 0s, 250ms or 1h30m")
  }

  if @history.events.last() is some(previous) and time < previous.time {
    fail @bad_line("the time {text} is before the previous event's")
  }

  time
}

// Checks the words after the time, and notes what they do to the drafts and the files.
fn Parser.apply_action(edit self, words: [[u8]]) -> (SubmissionId, Action) {
  name = words.get(1) else fail @bad_line("too few words: expected an event after the time")
  match name {
    "upload" => {
      @check_operands(words, :new_file)
      (@use_or_open_draft(words[2]), :upload(@add_file(words[3], words[4..])))
    }
    "attach" => {
      @check_operands(words, :earlier_file)
      (@use_or_open_draft(words[2]), :attach(@earlier_file(words[3])))
    }
    "publish" => {
      @check_operands(words, :draft_only)
      (@close_draft(words[2], :published), :publish)
    }
    "withdraw" => {
      @check_operands(words, :draft_only)
      (@close_draft(words[2], :withdrawn), :withdraw)
    }
    "reopen" => {
      @check_operands(words, :draft_only)
      (@reopen_draft(words[2]), :reopen)
    }
    else => fail @bad_line("unknown event {name.utf8_lossy()}")
  }
}

fn Parser.check_operands(self, words: [[u8]], operands: Operands) {
  count = words.size - 2
  if count < operands.count {
    fail @bad_line("too few words: expected TIME {words[1].utf8_lossy()} {operands.usage}")
  }

  if count > operands.count and not operands.takes_more {
    fail @bad_line("too many words: expected TIME {words[1].utf8_lossy()} {operands.usage}")
  }
}

// A name that's new opens a draft.
fn Parser.use_or_open_draft(edit self, name: [u8]) -> SubmissionId {
  draft = @drafts.get_or_insert(name, Draft { id: @drafts.size })
  @check_open(name, draft)
  draft.id
}

fn Parser.close_draft(edit self, name: [u8], status: Status) -> SubmissionId {
  draft = @known_draft(name)
  @check_open(name, draft)
  @drafts[name] = Draft { ..draft, status }
  draft.id
}

fn Parser.reopen_draft(edit self, name: [u8]) -> SubmissionId {
  draft = @known_draft(name)
  match draft.status {
    :draft => fail @bad_line("the draft {name.utf8_lossy()} is already open")
    :published => fail @bad_line("the draft {name.utf8_lossy()} is published")
    :withdrawn => @drafts[name] = Draft { ..draft, status: :draft }
  }

  draft.id
}

fn Parser.known_draft(self, name: [u8]) -> Draft {
  @drafts.get(name) else fail @bad_line("unknown draft {name.utf8_lossy()}")
}

fn Parser.check_open(self, name: [u8], draft: Draft) {
  if draft.status is not :draft { fail @bad_line("the draft {name.utf8_lossy()} is closed") }
}

fn Parser.add_file(edit self, name: [u8], nodes: [[u8]]) -> Attachment {
  if @files.has(name) {
    fail @bad_line("the file {name.utf8_lossy()} is already uploaded")
  }

  pieces = @history.add_file(name, nodes.map(word => @node(word)))
  @files[name] = pieces
  pieces
}

fn Parser.earlier_file(self, name: [u8]) -> Attachment {
  @files.get(name) else fail @bad_line("the file {name.utf8_lossy()} hasn't been uploaded")
}

fn Parser.node(self, word: [u8]) -> NodeId {
  if word.parse_digits(10) is some(node) and node < @nodes { return u32(node) }
  fail @bad_line("there's no node {word.utf8_lossy()}, since --nodes allows 0 to {@nodes - 1}")
}

fn Parser.bad_line(self, reason: LogLine) -> BadLine { BadLine { number: @line_number, reason } }

// A tab isn't counted. U+0080 to U+009F are c2 80 to c2 9f in UTF-8.
spec fn has_no_controls(bytes: [u8]) -> Bool {
  every at, byte in bytes {
    (byte >= 32 or byte == '\t')
      and byte != 127
      and not (byte == 0xc2 and bytes.get(at + 1) is some(0x80..=0x9f))
  }
}
