// The office's record of submissions, their attachments, and the node that holds each piece.
import ./message { NodeId }

pub type SubmissionId = Size

// An attachment's pieces have consecutive ids. Several submissions may share one attachment.
pub data Attachment { first: Size, end: Size } where first <= end

pub table Status | is_live: Bool {
  draft          | true
  published      | true
  withdrawn      | false
}

// A withdrawn draft keeps its list of attachments, so that a resident can attach one elsewhere.
pub data Submission { status: Status, attachments: List<Attachment> }

pub type Catalog {
  pub readonly submissions: List<Submission> = [],
  pub readonly homes: List<NodeId> = [],  // for each piece id, the node that it's stored on
}

pub fn Catalog.new() -> Catalog { Catalog {} }

pub fn Catalog.open_draft(edit self) -> SubmissionId {
  @submissions.push(Submission { status: :draft, attachments: [] })
  @submissions.size - 1
}

// Gives ids to a new attachment's pieces, one for each of `homes`.
pub fn Catalog.register(edit self, homes: [NodeId]) -> Attachment {
  first = @homes.size
  @homes.extend(homes)
  Attachment { first, end: @homes.size }
}

pub fn Catalog.attach(edit self, draft: SubmissionId, attachment: Attachment) {
  require @is_draft(draft), attachment.end <= @homes.size

  @submissions[draft].attachments.push(attachment)
}

pub fn Catalog.publish(edit self, draft: SubmissionId) {
  require @is_draft(draft)

  @submissions[draft].status = :published
}

// This is final. If a withdrawn draft could come back, marking might already have passed over it.
pub fn Catalog.withdraw(edit self, draft: SubmissionId) {
  require @is_draft(draft)

  @submissions[draft].status = :withdrawn
}

pub fn Catalog.is_draft(self, id: SubmissionId) -> Bool {
  id < @submissions.size and @submissions[id].status is :draft
}
