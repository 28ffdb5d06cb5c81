// The office's record of submissions, their attachments, and the node that holds each piece.
import ./message { NodeId }

pub type SubmissionId = Size

// An attachment's pieces have consecutive ids. Several submissions may share one attachment.
pub data Attachment { first: Size, end: Size } where first <= end

pub table Status | is_live: Bool {
  draft          | true
  published      | true
  withdrawn      | false
}

// A withdrawn draft keeps its list of attachments, so that it can be reopened, or a resident can
// attach one elsewhere.
pub data Submission {
  status: Status,
  attachments: List<Attachment>,
  given_back: ProofOnly<List<Attachment>> = proof_only([]),  // what it had at each reopening
}

pub type Catalog {
  pub readonly submissions: List<Submission> = [],
  pub readonly homes: List<NodeId> = [],  // for each piece id, the node that it's stored on
}
  // Only registered pieces are attached.
  claim every submission in @submissions {
    every attachment in submission.attachments { attachment.end <= @homes.size }
  }

  // No submission is forgotten or loses an attachment, and only an open draft ever changes. The one
  // exception is `reopen`, which claims that it only changes a withdrawn draft's status.
  claim every method except [reopen] {
    every id, before in old @submissions {
      @submissions.get(id) is some(after)
        and before.attachments.is_prefix_of(after.attachments)
        and (before.status is :draft or identical(after, before))
    }
  }

  // Only attaching changes a submission's files, so a draft is reopened with those that it had.
  claim every method except [attach] {
    every id, before in old @submissions {
      @submissions.get(id) is some(after) and after.attachments == before.attachments
    }
  }

pub fn Catalog.new() -> Catalog { Catalog {} }

pub fn Catalog.open_draft(edit self) -> SubmissionId {
  claim every piece: Size { @has_no_new_use(old self, piece) }
  claim every piece: Size { @holders(piece) == (old self).holders(piece) }

  @submissions.push(Submission { status: :draft, attachments: [] })
  @submissions.size - 1
}

// Gives ids to a new attachment's pieces, one for each of `homes`.
pub fn Catalog.register(edit self, homes: [NodeId]) -> Attachment {
  claim @homes == old @homes + homes
  claim every piece: Size { @has_no_new_use(old self, piece) }
  claim every piece: Size { @holders(piece) == (old self).holders(piece) }

  first = @homes.size
  @homes.extend(homes)
  Attachment { first, end: @homes.size }
}

pub fn Catalog.attach(edit self, draft: SubmissionId, attachment: Attachment) {
  require @is_draft(draft), attachment.end <= @homes.size
  claim every piece: Size {
    if attachment.has(piece) {
      @needs(draft, piece)
        and @times_attached(draft, piece) == (old self).times_attached(draft, piece) + 1
    } else {
      @has_no_new_use(old self, piece)
    }
  }

  claim every piece: Size {
    @holders(piece) == (old self).holders(piece) + if attachment.has(piece) { 1 } else { 0 }
  }

  @submissions[draft].attachments.push(attachment)
}

pub fn Catalog.publish(edit self, draft: SubmissionId) {
  require @is_draft(draft)
  claim every piece: Size { @has_no_new_use(old self, piece) }
  claim every piece: Size { @holders(piece) == (old self).holders(piece) }

  @submissions[draft].status = :published
}

pub fn Catalog.withdraw(edit self, draft: SubmissionId) {
  require @is_draft(draft)
  claim every piece: Size { @has_no_new_use(old self, piece) }
  claim every piece: Size {
    @holders(piece) == (old self).holders(piece) - times_in(@submissions[draft].attachments, piece)
  }

  @submissions[draft].status = :withdrawn
}

// Marking may already have passed over the draft, so its pieces have to be stored anew as well.
pub fn Catalog.reopen(edit self, draft: SubmissionId) {
  require draft < @submissions.size and @submissions[draft].status is :withdrawn
  claim @has_reopened(old self, draft)
  claim every piece: Size {
    if @needs(draft, piece) {
      @times_attached(draft, piece) > (old self).times_attached(draft, piece)
    } else {
      @has_no_new_use(old self, piece)
    }
  }

  claim every piece: Size {
    @holders(piece) == (old self).holders(piece) + times_in(@submissions[draft].attachments, piece)
  }

  edit submission = @submissions[draft]
  submission.status = :draft
  submission.given_back = proof_only(submission.given_back + submission.attachments)
}

pub fn Catalog.is_draft(self, id: SubmissionId) -> Bool {
  id < @submissions.size and @submissions[id].status is :draft
}

pub spec fn Attachment.has(self, piece: Size) -> Bool { @first <= piece < @end }

// How many times a piece has ever been attached to a submission. Reopening it counts too.
pub spec fn Catalog.times_attached(self, id: SubmissionId, piece: Size) -> Int {
  submission = @submissions.get(id) else return 0
  times_in(submission.attachments, piece) + times_in(submission.given_back, piece)
}

// Whether a piece belongs to this submission, and that's published or still an open draft.
pub spec fn Catalog.needs(self, id: SubmissionId, piece: Size) -> Bool {
  id < @submissions.size
    and @submissions[id].status is not :withdrawn
    and any attachment in @submissions[id].attachments { attachment.has(piece) }
}

pub spec fn Catalog.is_live(self, piece: Size) -> Bool {
  any id: SubmissionId { @needs(id, piece) }
}

// How many times the published submissions and open drafts have a piece between them.
pub spec fn Catalog.holders(self, piece: Size) -> Int {
  claim result >= 0 and (result > 0) == @is_live(piece)

  @submissions.sum(submission => {
    if submission.status is :withdrawn { 0 } else { times_in(submission.attachments, piece) }
  })
}

pub spec fn times_in(attachments: [Attachment], piece: Size) -> Int {
  attachments.count(attachment => attachment.has(piece))
}

// Whether a piece has been attached to nothing since `earlier`, nor come back to life with a draft.
pub spec fn Catalog.has_no_new_use(self, earlier: Catalog, piece: Size) -> Bool {
  every id: SubmissionId {
    @times_attached(id, piece) == earlier.times_attached(id, piece)
      and if @needs(id, piece) { earlier.needs(id, piece) }
  }
}

// Whether the only change since `earlier` is that a withdrawn draft is open, with the same files.
pub spec fn Catalog.has_reopened(self, earlier: Catalog, draft: SubmissionId) -> Bool {
  @homes == earlier.homes
    and draft < @submissions.size == earlier.submissions.size
    and every id, after in @submissions {
      before = earlier.submissions[id]
      if id == draft {
        before.status is :withdrawn
          and after.status is :draft
          and after.attachments == before.attachments
      } else {
        identical(after, before)
      }
    }
}
