// A set of variables, which can be added 64 at a time. Unlike a plain bit set it has no empty
// words, so a small set is small however many variables the program has.
import ./program { VariableId }

pub const block_size = 64

// Bit n stands for variable n of the block. At least one is set.
pub data Word { block: u32, bits: u64 }

pub spec fn Word.has(self, id: VariableId) -> Bool {
  @block == Int(id) / 64 and ((@bits >> (Int(id) % 64)) & 1) == 1
}

pub fn Word.of(id: VariableId) -> Word {
  claim every other: VariableId { result.has(other) == (other == id) }

  Word { block: u32(Int(id) / block_size), bits: u64(1) << (Int(id) % block_size) }
}

// The words are in the order of their blocks, so equal sets have equal words.
pub type VariableSet { pub readonly words: List<Word> }

pub spec fn VariableSet.has(self, id: VariableId) -> Bool {
  any word in @words { word.has(id) }
}

pub spec fn VariableSet.has_all(self, other: VariableSet) -> Bool {
  every id: VariableId {
    if other.has(id) { @has(id) }
  }
}

pub fn VariableSet.new() -> VariableSet { VariableSet { words: [] } }

pub fn VariableSet.count(self) -> Size { @words.sum(word => Int(word.bits.count_ones())) }

pub fn VariableSet.first(self) -> VariableId? {
  word = try @words.first()
  VariableId(Int(word.block) * block_size + Int(word.bits.trailing_zeros()))
}

pub fn VariableSet.last_word(self) -> Word? {
  claim every id: VariableId {
    if result is some(word) and word.has(id) { @has(id) }
  }

  @words.last()
}

// Returns the bits that the set already had in that block.
pub fn VariableSet.add(edit self, word: Word) -> ignorable u64 {
  claim every id: VariableId { @has(id) == ((old self).has(id) or word.has(id)) }

  at = @position_of(word.block)
  if at == @words.size or @words[at].block != word.block {
    @words.insert(at, word)
    return 0
  }

  had = @words[at].bits
  @words[at] = Word { ..word, bits: had | word.bits }
  had
}

pub fn VariableSet.add_all(edit self, other: VariableSet) {
  claim every id: VariableId { @has(id) == ((old self).has(id) or other.has(id)) }

  for word in other.words { @add(word) }
}

// Where a block's word is, or belongs. That takes no search if no block after it is skipped.
fn VariableSet.position_of(self, block: u32) -> Size {
  last = @words.last() else return 0
  if last.block < block { return @words.size }
  guess = @words.size - 1 - Int(last.block - block)
  if @words.get(guess)?.block == block { return guess }
  @words.partition_point(word => word.block < block)
}
