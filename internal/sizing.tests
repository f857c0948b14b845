test tier_that_fits {
  0, 4, 8  => :small
  4, 4, 8  => :small
  5, 4, 8  => :medium
  8, 4, 8  => :medium
  9, 4, 8  => :large
  99, 4, 8 => :large
}

test "the choice is the largest of the arrival and the last four reads" (
  reads: List<Tier>,
  arrival: Tier,
) {
  var recent = RecentReads.new()
  for tier in reads { recent = recent.with_read(tier) }
  candidates = reads.last_items(4).list() + [arrival]
  expect Int(recent.choose(arrival)) == candidates.map(tier => Int(tier)).max()
}
