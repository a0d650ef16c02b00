// A set of variables, which can be added 64 at a time. Unlike a plain bit set it has no empty
// blocks, so a small set is small however many variables the program has.
import ./program { VariableId }

pub const block_size = 64

// Some of 64 consecutive variables, and at least one. Bit n stands for variable 64 * number + n.
pub data Block { number: u32, bits: u64 }

pub spec fn Block.has(self, id: VariableId) -> Bool {
  @number == Int(id) / 64 and ((@bits >> (Int(id) % 64)) & 1) == 1
}

pub fn Block.of(id: VariableId) -> Block {
  claim every other: VariableId { result.has(other) == (other == id) }

  Block { number: u32(Int(id) / block_size), bits: u64(1) << (Int(id) % block_size) }
}

// The blocks are in the order of their numbers, so equal sets have equal blocks.
pub type VariableSet { pub readonly blocks: List<Block> }

pub spec fn VariableSet.has(self, id: VariableId) -> Bool {
  any block in @blocks { block.has(id) }
}

pub spec fn VariableSet.has_all(self, other: VariableSet) -> Bool {
  every id: VariableId {
    if other.has(id) { @has(id) }
  }
}

pub fn VariableSet.new() -> VariableSet { VariableSet { blocks: [] } }

pub fn VariableSet.count(self) -> Size { @blocks.sum(block => Int(block.bits.count_ones())) }

pub fn VariableSet.first(self) -> VariableId? {
  block = try @blocks.first()
  VariableId(Int(block.number) * block_size + Int(block.bits.trailing_zeros()))
}

pub fn VariableSet.last_block(self) -> Block? {
  claim every id: VariableId {
    if result is some(block) and block.has(id) { @has(id) }
  }

  @blocks.last()
}

// Returns the bits that the set already had in that block.
pub fn VariableSet.add(edit self, block: Block) -> ignorable u64 {
  claim every id: VariableId { @has(id) == ((old self).has(id) or block.has(id)) }

  at = @position_of(block.number)
  if at == @blocks.size or @blocks[at].number != block.number {
    @blocks.insert(at, block)
    return 0
  }

  had = @blocks[at].bits
  @blocks[at] = Block { ..block, bits: had | block.bits }
  had
}

pub fn VariableSet.add_all(edit self, other: VariableSet) {
  claim every id: VariableId { @has(id) == ((old self).has(id) or other.has(id)) }

  for block in other.blocks { @add(block) }
}

// Where the block with this number is, or belongs. That takes no search if no block after it is
// skipped.
fn VariableSet.position_of(self, number: u32) -> Size {
  last = @blocks.last() else return 0
  if last.number < number { return @blocks.size }
  guess = @blocks.size - 1 - Int(last.number - number)
  if @blocks.get(guess)?.number == number { return guess }
  @blocks.partition_point(block => block.number < number)
}
