// What residents really did, as events that can be played in a city. Drafts and pieces are numbered
// as they appear, which is how the catalog will number them.
import ./catalog { Attachment, SubmissionId }
import ./city { City }
import ./message { NodeId }

pub data File { name: List<u8>, pieces: Attachment }

pub type Action = upload(Attachment) | attach(Attachment) | publish | withdraw | reopen

pub data Event { time: Duration, draft: SubmissionId, action: Action }

// A time that's beyond the calendar gives its last moment, which no run reaches.
fn Event.moment(self) -> Moment { Moment.epoch() + @time }

pub type History {
  pub readonly events: List<Event> = [],
  pub readonly files: List<File> = [],    // in order of upload
  pub readonly homes: List<NodeId> = [],  // for each piece id
  played: Size = 0,                       // how many of the events have happened
} where played <= events.size
  claim every at in 1..@events.size { @events[at - 1].time <= @events[at].time }

pub fn History.new() -> History { History {} }

// Numbers a new file's pieces, which are one on each of `homes`.
pub fn History.add_file(edit self, name: [u8], homes: [NodeId]) -> Attachment {
  pieces = Attachment { first: @homes.size, end: @homes.size + homes.size }
  @homes.extend(homes)
  @files.push(File { name, pieces })
  pieces
}

pub fn History.add_event(edit self, event: Event) {
  proved require if @events.last() is some(previous) { previous.time <= event.time } else { true }

  @events.push(event)
}

// Plays the events that come before `end`, in a city that only this history has filled.
pub fn History.play_until(edit self, edit city: City, end: Moment) {
  claim @has_reached(end)
  claim every since: Moment {
    if (old self).has_reached(since) { @has_reached(since) and city.follows(old city, since) }
  }

  while @events.get(@played) is some(event) and event.moment() < end {
    if event.draft == city.catalog.submissions.size { _ = city.open_draft() }
    match event.action {
      :upload(pieces) => city.upload(event.draft, @homes[pieces.first..pieces.end], event.moment())
      :attach(pieces) => city.attach(event.draft, pieces, event.moment())
      :publish => city.publish(event.draft)
      :withdraw => city.withdraw(event.draft, event.moment())
      :reopen => city.reopen(event.draft, event.moment())
    }

    @played += 1
  }
}

// Whether every event from before `time` has been played.
pub spec fn History.has_reached(self, time: Moment) -> Bool {
  if @events.get(@played) is some(next) { next.moment() >= time } else { true }
}

pub fn History.unplayed(self) -> Size { @events.size - @played }

// A piece as the history knows it. Its number counts from 1 within its file.
pub data Place { file: [u8], number: Size, node: NodeId }

pub fn History.place_of(self, piece: Size) -> Place {
  file = @files[@files.partition_point(earlier => earlier.pieces.end <= piece)]
  Place { file: file.name, number: piece - file.pieces.first + 1, node: @homes[piece] }
}
