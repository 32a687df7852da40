// A set of sums, in cents, kept as a bitmap with its empty words left out. A few documents have few
// sums however large they are, and many documents have sums that lie close together, so this stays
// small in both cases.

// Bit n says whether the set has the sum `index * 64 + n`.
data Block { index: Index, bits: u64 }

// These are the blocks whose sums fit in an Int.
type Index = Int where -(1 << 57) <= it < 1 << 57

pub type SumSet { blocks: List<Block> }
  claim is_rising(@blocks) and none_empty(@blocks)

pub const bytes_per_block = 16

// Once they're shifted, one block's sums may straddle this many.
pub const max_split = 2

// The most blocks that a range of this width can touch. That's one for every 64 sums, and a part of
// one at each end.
pub spec fn blocks_across(width: Int) -> Int { width / 64 + 2 }

pub spec fn SumSet.holds(self, sum: Int) -> Bool {
  claim if result { Int.min_value() <= sum <= Int.max_value() }

  any_holds(@blocks, sum)
}

spec fn is_rising(blocks: [Block]) -> Bool {
  every later in 0..blocks.size {
    every earlier in 0..later { blocks[earlier].index < blocks[later].index }
  }
}

spec fn none_empty(blocks: [Block]) -> Bool {
  every block in blocks { block.bits != 0 }
}

spec fn ends_by(blocks: [Block], index: Int) -> Bool {
  every block in blocks { block.index <= index }
}

spec fn any_holds(blocks: [Block], sum: Int) -> Bool {
  any block in blocks { block_holds(block, sum) }
}

spec fn block_holds(block: Block, sum: Int) -> Bool {
  block.index == sum.floor_div(64) and is_set(block.bits, sum.floor_mod(64))
}

spec fn is_set(bits: u64, position: Int) -> Bool {
  0 <= position < 64 and ((bits >> position) & 1) == 1
}

spec fn least_sum(block: Block) -> Int {
  claim if block.bits != 0 { block_holds(block, result) }

  block.index * 64 + block.bits.trailing_zeros()
}

pub fn SumSet.empty() -> SumSet { SumSet { blocks: [] } }

pub fn SumSet.only(sum: Int) -> SumSet {
  claim every other: Int { result.holds(other) == (other == sum) }

  SumSet { blocks: [Block { index: sum.floor_div(64), bits: u64(1) << sum.floor_mod(64) }] }
}

pub fn SumSet.is_empty(self) -> Bool {
  claim every sum: Int {
    if @holds(sum) { not result }
  }

  claim result or any sum: Int { @holds(sum) }

  prove every block in @blocks { @holds(least_sum(block)) }
  @blocks.is_empty()
}

pub fn SumSet.block_count(self) -> Size { @blocks.size }

pub fn SumSet.has(self, sum: Int) -> Bool {
  claim result == @holds(sum)

  index = sum.floor_div(64)
  block = @blocks.get(@blocks.partition_point(each => each.index < index)) else return false
  block.index == index and ((block.bits >> sum.floor_mod(64)) & 1) == 1
}

// Drops the blocks that lie wholly outside the range, so a few sums just outside it may stay.
pub fn SumSet.near(self, low: Int, high: Int) -> SumSet {
  claim every sum: Int {
    if @holds(sum) and low <= sum <= high { result.holds(sum) }
  }

  claim every sum: Int {
    if result.holds(sum) { @holds(sum) }
  }

  claim result.block_count() <= min(@block_count(), blocks_across(max(high - low, 0)))

  (first, last) = (low.floor_div(64), high.floor_div(64))
  blocks = @blocks.filter(block => first <= block.index <= last)
  proof pigeonhole_in_range(blocks, block => block.index, first, max(first, last + 1))
  SumSet { blocks }
}

// Adds `offset` to every sum.
pub fn SumSet.shifted(self, offset: Int) -> SumSet {
  claim every sum: Int { result.holds(sum) == @holds(sum - offset) }
  claim result.block_count() <= max_split * @block_count()

  (words, places) = (offset.floor_div(64), offset.floor_mod(64))
  var blocks = List<Block>()
  for at, block in @blocks {
    invariant every sum: Int {
      if any_holds(@blocks[..at], sum - offset) { any_holds(blocks, sum) }
    }

    invariant every sum: Int {
      if any_holds(blocks, sum) { @holds(sum - offset) }
    }

    proof shift_splits(block, offset)
    index = block.index + words
    add_last(edit blocks, Block { index, bits: block.bits <<% places })
    if places > 0 {
      add_last(edit blocks, Block { index: index + 1, bits: block.bits >> (64 - places) })
    }
  }

  SumSet { blocks }
}

fn add_last(edit blocks: List<Block>, block: Block) {
  proved require is_rising(blocks) and ends_by(blocks, block.index)
  claim is_rising(blocks) and ends_by(blocks, block.index)
  claim blocks.size <= (old blocks).size + 1
  claim if none_empty(old blocks) { none_empty(blocks) }
  claim every sum: Int {
    any_holds(blocks, sum) == (any_holds(old blocks, sum) or block_holds(block, sum))
  }

  if block.bits == 0 { return }
  if blocks.size > 0 and blocks[blocks.size - 1].index == block.index {
    blocks[blocks.size - 1].bits |= block.bits
  } else {
    blocks.push(block)
  }
}

pub fn SumSet.union(self, other: SumSet) -> SumSet {
  claim every sum: Int { result.holds(sum) == (@holds(sum) or other.holds(sum)) }
  claim result.block_count() <= @block_count() + other.block_count()

  var blocks = List<Block>(), mine = 0, theirs = 0
  while mine < @blocks.size or theirs < other.blocks.size {
    invariant every sum: Int {
      if any_holds(@blocks[..mine], sum) { any_holds(blocks, sum) }
    }

    invariant every sum: Int {
      if any_holds(other.blocks[..theirs], sum) { any_holds(blocks, sum) }
    }

    invariant every sum: Int {
      if any_holds(blocks, sum) { @holds(sum) or other.holds(sum) }
    }

    invariant blocks.size <= mine + theirs

    is_mine_next = theirs == other.blocks.size
      or (mine < @blocks.size and @blocks[mine].index <= other.blocks[theirs].index)
    if is_mine_next {
      add_last(edit blocks, @blocks[mine])
      mine += 1
    } else {
      add_last(edit blocks, other.blocks[theirs])
      theirs += 1
    }
  }

  SumSet { blocks }
}

pub fn SumSet.intersection(self, other: SumSet) -> SumSet {
  claim every sum: Int { result.holds(sum) == (@holds(sum) and other.holds(sum)) }

  var blocks = List<Block>(), theirs = 0
  for at, block in @blocks {
    invariant if at < @blocks.size {
      ends_by(blocks, @blocks[at].index) and ends_by(other.blocks[..theirs], @blocks[at].index - 1)
    }

    while theirs < other.blocks.size and other.blocks[theirs].index < block.index {
      invariant 0 <= theirs <= other.blocks.size
        and ends_by(other.blocks[..theirs], block.index - 1)

      theirs += 1
    }

    if theirs < other.blocks.size and other.blocks[theirs].index == block.index {
      add_last(edit blocks, Block { ..block, bits: block.bits & other.blocks[theirs].bits })
    }
  }

  SumSet { blocks }
}

// A shifted sum lands in one of the two blocks that its own block now straddles.
proof fn shift_splits(block: Block, offset: Int) {
  spec places = offset.floor_mod(64)
  spec index = block.index + offset.floor_div(64)
  claim every sum: Int {
    block_holds(block, sum - offset)
      == ((sum.floor_div(64) == index and is_set(block.bits <<% places, sum.floor_mod(64)))
        or (places > 0
          and sum.floor_div(64) == index + 1
          and is_set(block.bits >> (64 - places), sum.floor_mod(64))))
  }
}

// Each block has a sum that no other has.
pub proof fn no_more_blocks_than_sums(set: SumSet, sums: [Int]) {
  require every sum: Int {
    if set.holds(sum) { sums.has(sum) }
  }

  claim set.block_count() <= sums.size

  pigeonhole(set.blocks, block => least_sum(block), sums)
}
