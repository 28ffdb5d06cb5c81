fn city_after(visits: Size, withdrawn: Percent) -> City {
  var city = City(3, 0s), residents = Residents(random.new(1), withdrawn)
  for _ in 0..visits { residents.visit(edit city, Moment.epoch()) }
  city
}

test "about the stated share of drafts is withdrawn, and a few stay open" {
  (percent, low, high) = each((0, 0, 0), (30, 260, 330), (100, 980, 980))
  submissions = city_after(1000, percent).catalog.submissions
  expect submissions.size == 1000
  expect submissions.count(submission => submission.status is :draft) == 20
  expect low <= submissions.count(submission => submission.status is :withdrawn) <= high
}

test "some attachments are shared" {
  attachments = city_after(500, 30).catalog.submissions.flat_map(each_one => each_one.attachments)
  expect 70 < attachments.size - Set.of(attachments).size < 130
}

test "every piece is stored, and the first nodes have the most" {
  city = city_after(500, 30)
  counts = city.stored_counts()
  expect counts.sum() == city.catalog.homes.size
  expect counts[0] > counts[1] > counts[2] > 0
}
