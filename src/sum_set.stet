// A set of sums, in cents, kept as a bitmap with its empty words left out. A few documents have few
// sums however large they are, and many documents have sums that lie close together, so this stays
// small in both cases.

// Bit n says whether the set has the sum `index * 64 + n`.
data Block { index: Int, bits: u64 }

pub type SumSet { blocks: List<Block> }
  claim is_rising(@blocks)

pub const bytes_per_block = 16

pub spec fn SumSet.holds(self, sum: Int) -> Bool { any_holds(@blocks, sum) }

spec fn is_rising(blocks: [Block]) -> Bool {
  every later in 0..blocks.size {
    every earlier in 0..later { blocks[earlier].index < blocks[later].index }
  }
}

spec fn any_holds(blocks: [Block], sum: Int) -> Bool {
  any block in blocks { block_holds(block, sum) }
}

spec fn block_holds(block: Block, sum: Int) -> Bool {
  block.index == sum.floor_div(64) and is_set(block.bits, sum.floor_mod(64))
}

spec fn is_set(bits: u64, position: Int) -> Bool {
  0 <= position < 64 and ((bits >> position) & 1) == 1
}

pub fn SumSet.empty() -> SumSet { SumSet { blocks: [] } }

pub fn SumSet.only(sum: Int) -> SumSet {
  SumSet { blocks: [Block { index: sum.floor_div(64), bits: u64(1) << sum.floor_mod(64) }] }
}

pub fn SumSet.is_empty(self) -> Bool { @blocks.all(block => block.bits == 0) }
pub fn SumSet.block_count(self) -> Size { @blocks.size }

pub fn SumSet.has(self, sum: Int) -> Bool {
  index = sum.floor_div(64)
  block = @blocks.get(@blocks.partition_point(each => each.index < index)) else return false
  block.index == index and ((block.bits >> sum.floor_mod(64)) & 1) == 1
}

// Drops the blocks that lie wholly outside the range, so a few sums just outside it may stay.
pub fn SumSet.near(self, low: Int, high: Int) -> SumSet {
  (first, last) = (low.floor_div(64), high.floor_div(64))
  SumSet { blocks: @blocks.filter(block => first <= block.index <= last) }
}

// Adds `offset` to every sum.
pub fn SumSet.shifted(self, offset: Int) -> SumSet {
  (words, places) = (offset.floor_div(64), offset.floor_mod(64))
  var blocks = List<Block>()
  for block in @blocks {
    index = block.index + words
    add_last(edit blocks, Block { index, bits: block.bits <<% places })
    if places > 0 {
      add_last(edit blocks, Block { index: index + 1, bits: block.bits >> (64 - places) })
    }
  }

  SumSet { blocks }
}

fn add_last(edit blocks: List<Block>, block: Block) {
  if block.bits == 0 { return }
  if blocks.size > 0 and blocks[blocks.size - 1].index == block.index {
    blocks[blocks.size - 1].bits |= block.bits
  } else {
    blocks.push(block)
  }
}

pub fn SumSet.union(self, other: SumSet) -> SumSet {
  var blocks = List<Block>(), mine = 0, theirs = 0
  while mine < @blocks.size or theirs < other.blocks.size {
    is_mine_next = theirs == other.blocks.size
      or (mine < @blocks.size and @blocks[mine].index <= other.blocks[theirs].index)
    if is_mine_next {
      add_last(edit blocks, @blocks[mine])
      mine += 1
    } else {
      add_last(edit blocks, other.blocks[theirs])
      theirs += 1
    }
  }

  SumSet { blocks }
}

pub fn SumSet.intersection(self, other: SumSet) -> SumSet {
  var blocks = List<Block>(), theirs = 0
  for block in @blocks {
    while theirs < other.blocks.size and other.blocks[theirs].index < block.index { theirs += 1 }
    if theirs < other.blocks.size and other.blocks[theirs].index == block.index {
      add_last(edit blocks, Block { ..block, bits: block.bits & other.blocks[theirs].bits })
    }
  }

  SumSet { blocks }
}
