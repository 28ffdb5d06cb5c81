import ./catalog { SubmissionId }
import ./message { NodeId }

fn draft_with(edit catalog: Catalog, homes: [NodeId]) -> SubmissionId {
  draft = catalog.open_draft()
  attachment = catalog.register(homes)
  catalog.attach(draft, attachment)
  draft
}

fn traced(catalog: Catalog) -> List<List<PieceId>> {
  var marking = Marking(catalog)
  marking.trace(catalog, marking.untraced)
  marking.by_node(catalog, 2)
}

test "published submissions and open drafts are traced, and withdrawn drafts aren't" {
  var catalog = Catalog()
  published = draft_with(edit catalog, [0, 1])
  withdrawn = draft_with(edit catalog, [0, 1])
  _ = draft_with(edit catalog, [1])
  catalog.publish(published)
  catalog.withdraw(withdrawn)
  expect traced(catalog) == [[0], [1, 4]]
}

test "a shared attachment is listed once, for as long as anything live has it" {
  var catalog = Catalog()
  first = draft_with(edit catalog, [0, 0])
  second = catalog.open_draft()
  catalog.attach(second, catalog.submissions[first].attachments[0])
  expect traced(catalog) == [[0, 1], []]

  catalog.withdraw(first)
  expect traced(catalog) == [[0, 1], []]

  catalog.withdraw(second)
  expect traced(catalog) == [[], []]
}

test "the catalog may grow between steps" {
  var catalog = Catalog()
  traced_last = draft_with(edit catalog, [0])
  _ = draft_with(edit catalog, [1])
  var marking = Marking(catalog)
  marking.trace(catalog, 1)
  expect marking.untraced == 1 and marking.by_node(catalog, 2) == [[], [1]]

  added = catalog.register([0])
  catalog.attach(traced_last, added)
  _ = draft_with(edit catalog, [1])  // This one is left for its node to spare.
  marking.trace(catalog, 5)
  expect marking.untraced == 0 and marking.by_node(catalog, 2) == [[0, 2], [1]]
}
