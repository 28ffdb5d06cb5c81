pub fn parse(text: [u8], nodes: NodeCount = 3) -> History {
  var parser = Parser(nodes)
  for line in text.split('\n') { parser.add_line(line) }
  parser.finish()
}

test "drafts and pieces are numbered as they appear" {
  history = parse("""
    0s upload ann plan 0 2 2
    1h attach bob plan
    1h upload ann ann 1
    2d20h withdraw ann
    1w publish bob
    """)
  (plan, ann) = (Attachment { first: 0, end: 3 }, Attachment { first: 3, end: 4 })
  expect history.homes == [0, 2, 2, 1]
  expect history.events == [
    Event { time: 0s, draft: 0, action: :upload(plan) },
    Event { time: 1h, draft: 1, action: :attach(plan) },
    Event { time: 1h, draft: 0, action: :upload(ann) },
    Event { time: 68h, draft: 0, action: :withdraw },
    Event { time: 168h, draft: 1, action: :publish },
  ]
}

test "a reopened draft keeps its number, and takes any event that an open one does" {
  event = each("upload a h 0", "attach a g", "publish a", "withdraw a")
  history = parse("""
    0s upload a f 0
    0s upload b g 0
    1h withdraw a
    1h reopen a
    2h {event}
    3h attach c f
    """)
  expect history.events[3] == Event { time: 1h, draft: 0, action: :reopen }
  expect history.events.map(played => played.draft) == [0, 1, 0, 0, 0, 2]
}

test "blank lines and comments are skipped, and runs of spaces and tabs separate words" {
  expect parse("\n \t\n#0s publish a\n\t # b\n \t0s\t upload  a\tf 0 \t")
    == parse("0s upload a f 0")
  expect parse("") == History()
}

test "a name is any word with no control character" {
  name: List<u8> = each(['#', 'x'], ['a', 0x85, 'b'], ['a', 0xc2], [0xc2, 0xa0], [0xe9])
  history = parse(concat(["0s upload ", name, " ", name, " 0\n0s attach ", name, " ", name]))
  expect history.files.map(file => file.name) == [name]
  expect history.events.map(event => event.draft) == [0, 0]
}

test "names that aren't UTF-8 are still told apart" {
  history = parse(concat(["0s upload a ", [0xe8], " 0\n0s upload a ", [0xe9], " 0"]))
  expect history.files.size == 2
}

table Mistake    | line: Str                  | reason: Str {
  unknown_event  | "1h Publish open"          | "unknown event Publish"
  only_time      | "1h"                       | "too few words: expected an event after the time"
  no_nodes       | "1h upload open g"         | "too few words: expected TIME upload DRAFT FILE NODE..."
  no_file        | "1h attach open"           | "too few words: expected TIME attach DRAFT FILE"
  no_draft       | "1h withdraw"              | "too few words: expected TIME withdraw DRAFT"
  attach_to_node | "1h attach open f 0"       | "too many words: expected TIME attach DRAFT FILE"
  late_comment   | "1h publish open #done"    | "too many words: expected TIME publish DRAFT"
  no_unit        | "3600 publish open"        | "the time 3600 isn't written like 0s, 250ms or 1h30m"
  earlier        | "59m59s publish open"      | "the time 59m59s is before the previous event's"
  high_node      | "1h upload open g 0 3"     | "there's no node 3, since --nodes allows 0 to 2"
  negative_node  | "1h upload open g -1"      | "there's no node -1, since --nodes allows 0 to 2"
  wrapping_node  | "1h upload a g 4294967296" | "there's no node 4294967296, since --nodes allows 0 to 2"
  second_upload  | "1h upload open f 0"       | "the file f is already uploaded"
  unknown_file   | "1h attach open open"      | "the file open hasn't been uploaded"
  unknown_draft  | "1h publish f"             | "unknown draft f"
  never_opened   | "1h withdraw new"          | "unknown draft new"
  after_publish  | "1h upload published g 0"  | "the draft published is closed"
  after_withdraw | "1h attach withdrawn f"    | "the draft withdrawn is closed"
  taken_back     | "1h withdraw published"    | "the draft published is closed"
  closed_twice   | "1h withdraw withdrawn"    | "the draft withdrawn is closed"
  late_upload    | "1h upload withdrawn g 0"  | "the draft withdrawn is closed"
  late_publish   | "1h publish withdrawn"     | "the draft withdrawn is closed"
  reopen_nothing | "1h reopen"                | "too few words: expected TIME reopen DRAFT"
  reopen_a_file  | "1h reopen withdrawn f"    | "too many words: expected TIME reopen DRAFT"
  reopen_unknown | "1h reopen f"              | "unknown draft f"
  reopen_open    | "1h reopen open"           | "the draft open is already open"
  reopen_final   | "1h reopen published"      | "the draft published is published"
  reopen_earlier | "59m reopen withdrawn"     | "the time 59m is before the previous event's"
}

test "the first bad line is refused with its number and the reason" {
  mistake = each(Mistake.all)
  _ = parse("""
    # Skipped lines count.
    0s upload open f 0
    0s attach published f

    0s attach withdrawn f
    1h publish published
    1h withdraw withdrawn
    {mistake.line}
    nonsense
    """) catch bad {
    expect bad.number == 8 and "{bad.reason}" == mistake.reason
    return
  }

  panic("it was accepted")
}

test "any byte or pair in a name is refused if it's a control character, and else kept" {
  for first in 0..256 {
    for second in 0..256 {
      name = [u8(first), u8(second)]
      if name.has(' ') or name.has('\t') { continue }
      var parser = Parser(1)
      if name.utf8_lossy().char_list().any(c => Int(c) is 0..=31 | 127..=0x9f) {
        expect parser.add_line(concat(["0s upload a ", name, " 0"])) fails BadLine { number: 1, .. }
      } else {
        parser.add_line(concat(["0s upload a ", name, " 0"]))
        expect parser.history.files[0].name == name
      }
    }
  }
}

table TimeForm | before: Str | after: Str | unit: Duration {
  micros       | ""          | "us"       | 1us
  millis       | "+"         | "ms"       | 1ms
  seconds      | ""          | ".000s"    | 1s
  minutes      | "0h"        | "min"      | 1m
  hours        | "PT"        | "H"        | 1h
  days         | "P"         | "D"        | 24h
  weeks        | ""          | "w0s"      | 168h
  years        | "00"        | "y"        | 8760h
}

fn refusal_of(time: Str) -> Text? {
  _ = parse("{time} upload a f 0") catch bad { return "{bad.reason}" }
  none
}

test "a time is called too large just when its size is all that's wrong with it" (count: u64) {
  form = each(TimeForm.all)
  most = i128((1 << 60) / form.unit.micros())
  for number in [i128(count) + 1, most, most + 1, (i128(count) + 1) * 1_000_000_000_000_000_000] {
    time = "{form.before}{number}{form.after}"
    if number <= most {
      expect refusal_of(time) is none
    } else {
      expect refusal_of(time)?.ends_with(" is too large") == true
    }

    for wrong in ["{time}x", "-{time}", "{time}1y", "{number}", "{number}001ns", "{number}.5us"] {
      expect refusal_of(wrong)?.ends_with(" isn't written like 0s, 250ms or 1h30m") == true
    }
  }
}
