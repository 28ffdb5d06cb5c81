// Makes up what residents do: they open drafts, attach files, and then publish or withdraw.
import random { Rng }
import ./catalog { Attachment, SubmissionId }
import ./city { City }
import ./percent { Percent, happens }

const max_pieces = 6             // in one attachment
const max_extra_attachments = 2  // in one visit
const reattach_percent = 20      // of the extra attachments
const submissions_per_open_draft = 50

pub type Residents { rng: Rng, withdrawn: Percent, open_drafts: List<SubmissionId> = [] }

pub fn Residents.new(take rng: Rng, withdrawn: Percent) -> Residents {
  Residents { rng, withdrawn }
}

// Opens one draft with one upload, adds attachments to some open drafts, and usually closes one.
pub fn Residents.visit(edit self, edit city: City, time: Moment) {
  claim city.follows(old city, time)
  claim City.reopen never called

  opened = city.open_draft()
  @open_drafts.push(opened)
  @upload(edit city, opened, time)

  for _ in 0..@rng.between(0, max_extra_attachments) {
    invariant city.follows(old city, time)

    draft = @open_drafts[@rng.below(@open_drafts.size)]
    if happens(edit @rng, reattach_percent) {
      city.attach(draft, @earlier_attachment(city), time)
    } else {
      @upload(edit city, draft, time)
    }
  }

  if @open_drafts.size > city.catalog.submissions.size / submissions_per_open_draft {
    closed = @open_drafts.swap_remove(@rng.below(@open_drafts.size))
    if happens(edit @rng, @withdrawn) { city.withdraw(closed, time) } else { city.publish(closed) }
  }
}

fn Residents.upload(edit self, edit city: City, draft: SubmissionId, time: Moment) {
  var homes = [u32(0); max_pieces]
  count = @rng.between(1, max_pieces)

  // The lower of two draws fills the nodes unevenly, as if the first were the oldest.
  for edit home in homes[..count] {
    home = u32(min(@rng.below(city.node_count()), @rng.below(city.node_count())))
  }

  city.upload(draft, homes[..count], time)
}

// It may belong to any submission, even a draft that was withdrawn and swept long ago.
fn Residents.earlier_attachment(edit self, city: City) -> Attachment {
  submission = city.catalog.submissions[@rng.below(city.catalog.submissions.size)]
  @rng.choice(submission.attachments) else panic("a draft is opened with an upload")
}
