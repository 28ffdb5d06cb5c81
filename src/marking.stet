// Traces the live submissions, a few at a time, while residents go on changing the catalog.
//
// It doesn't mark what's attached to a submission that it has passed, or that was opened after it
// began. That's safe because attaching a piece also stores it, and nodes spare recent pieces.
import ./bloom { PieceId }
import ./catalog { Catalog, Submission }

pub type Marking {
  pub readonly untraced: Size,          // The submissions below this are still to be traced.
  pub readonly marks: List<Bool> = [],  // for each piece id
  first_upload: Size,                   // The pieces from this id on were uploaded after it began.
}

pub fn Marking.new(catalog: Catalog) -> Marking {
  claim result.untraced == catalog.submissions.size

  Marking { untraced: catalog.submissions.size, first_upload: catalog.homes.size }
}

// Traces up to `count` more submissions.
pub fn Marking.trace(edit self, catalog: Catalog, count: Size) {
  require @untraced <= catalog.submissions.size
  claim @untraced == max(old @untraced - count, 0)
  claim every id in @untraced..old @untraced {
    if catalog.submissions[id].status is not :withdrawn {
      is_all_marked(@marks, catalog.submissions[id])
    }
  }

  claim keeps_marks(old @marks, @marks)

  @marks.grow_to(catalog.homes.size, false)
  start = max(@untraced - count, 0)
  for id in start..@untraced {
    submission = catalog.submissions[id]
    if submission.status.is_live { mark(edit @marks, submission) }
  }

  @untraced = start
}

fn mark(edit marks: [Bool], submission: Submission) {
  claim is_all_marked(marks, submission)
  claim keeps_marks(old marks, marks)

  for attachment in submission.attachments { marks[attachment.first..attachment.end].fill(true) }
}

// Lists the marked pieces of each node.
pub fn Marking.by_node(self, catalog: Catalog, node_count: Size) -> List<List<PieceId>> {
  require @marks.size <= catalog.homes.size
  claim result.size == node_count
  claim every node, pieces in result { pieces == @marked_on(catalog, node) }
  claim every piece, is_marked in @marks {
    if is_marked {
      catalog.homes[piece] < node_count and result[catalog.homes[piece]].has(u64(piece))
    }
  }

  var pieces = List.filled(node_count, List<PieceId>())
  for piece, is_marked in @marks {
    if is_marked { pieces[catalog.homes[piece]].push(u64(piece)) }
  }

  pieces
}

// Counts each node's pieces that were uploaded after marking began, and aren't marked.
pub fn Marking.unmarked_uploads(self, catalog: Catalog, node_count: Size) -> List<Size> {
  claim result.size == node_count
  claim every node, count in result { count == @unmarked_uploads_on(catalog, node) }

  var counts: List<Size> = List.filled(node_count, 0)
  for piece in @first_upload..catalog.homes.size {
    if @marks.get(piece) != true { counts[catalog.homes[piece]] += 1 }
  }

  counts
}

// A node's marked pieces, in order.
pub spec fn Marking.marked_on(self, catalog: Catalog, node: Int) -> [PieceId] {
  range_list(0, @marks.size)
    .filter(piece => @marks[piece] and catalog.homes.get(piece) is some(home) and home == node)
    .map(piece => u64(piece))
}

// How many of a node's pieces were uploaded after marking began, and aren't marked.
pub spec fn Marking.unmarked_uploads_on(self, catalog: Catalog, node: Int) -> Int {
  range_list(@first_upload, catalog.homes.size).count(
    piece => @marks.get(piece) != true and catalog.homes.get(piece) is some(home) and home == node
  )
}

pub spec fn is_all_marked(marks: [Bool], submission: Submission) -> Bool {
  every attachment in submission.attachments {
    every piece in attachment.first..attachment.end { piece < marks.size and marks[piece] }
  }
}

pub spec fn keeps_marks(before: [Bool], after: [Bool]) -> Bool {
  before.size <= after.size and every piece, is_marked in before {
    if is_marked { after[piece] }
  }
}
