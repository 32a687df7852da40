// A few blocks on each side of zero, so that sets overlap and shifts cross blocks.
type Small = Int where -150 <= it <= 150

fn set_of(sums: [Small]) -> SumSet {
  var set = SumSet.empty()
  for sum in sums { set = set.union(SumSet.only(sum)) }
  set
}

fn expect_members(set: SumSet, is_member: fn(Int) -> Bool) {
  for sum in -400..=400 { expect set.has(sum) == is_member(sum) }
}

fn lists(sums: [Small], sum: Int) -> Bool { sums.any(each => each == sum) }

test "a union and an intersection agree with plain lists" (left: List<Small>, right: List<Small>) {
  expect_members(set_of(left).union(set_of(right)), sum => lists(left, sum) or lists(right, sum))

  common = set_of(left).intersection(set_of(right))
  expect_members(common, sum => lists(left, sum) and lists(right, sum))
  expect common.is_empty() == not left.any(sum => right.has(sum))
}

test "a shift moves every sum" (sums: List<Small>, offset: Small) {
  expect_members(set_of(sums).shifted(offset), sum => lists(sums, sum - offset))
}

test "near keeps the blocks that touch the range" {
  set = set_of([-65, -64, 0, 127, 128]).near(-1, 64)
  expect_members(set, sum => sum is -64 | 0 | 127)
}

test "sums that are far apart take a block each" {
  set = SumSet.only(-1_000_000_000_000).union(SumSet.only(1_000_000_000_000)).shifted(63)
  expect set.block_count() == 2 and set.has(1_000_000_000_063)
}
