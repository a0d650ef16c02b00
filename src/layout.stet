// Packs the slots of one record, for a 64-bit machine.

pub const word_size = 8
pub const heap_header_size = 8  // This comes before offset 0, and only counts in estimates.

pub data Slot<T> { offset: Int, size: u32, content: T }

pub type Layout<T> { pub readonly slots: List<Slot<T>>, pub readonly size: Int }
  // A record is whole words, and its slots are aligned, lie inside it and never overlap.
  claim @size >= 0 and @size % 8 == 0
  claim every slot in @slots { 0 <= slot.offset and slot.offset + slot.size <= @size }
  claim every slot in @slots { is_aligned(slot.offset, slot.size) }
  claim every later in 0..@slots.size {
    every earlier in 0..later {
      @slots[earlier].offset + @slots[earlier].size <= @slots[later].offset
    }
  }

spec fn is_aligned(offset: Int, size: Int) -> Bool {
  (size % 2 != 0 or offset % 2 == 0)
    and (size % 4 != 0 or offset % 4 == 0)
    and (size % 8 != 0 or offset % 8 == 0)
}

// The most aligned slots go first. A size is a multiple of its alignment, so that leaves no gaps.
pub fn pack<T: Plain + Equal>(take contents: List<T>, size_of: fn(T) -> u32) -> Layout<T> {
  // Each content gets one slot, of the size that it asked for.
  claim is_permutation(result.slots.map(slot => slot.content), old contents)
  claim every slot in result.slots { slot.size == size_of(slot.content) }

  contents.sort_by(content => -alignment(size_of(content)))
  var slots = List<Slot<T>>(), end = 0
  for at, content in contents {
    invariant slots.map(slot => slot.content) == contents[..at]

    size = size_of(content)
    offset = end.round_up(alignment(size))
    slots.push(Slot { offset, size, content })
    end = offset + size
  }

  Layout { slots, size: end.round_up(word_size) }
}

fn alignment(size: u32) -> Int {
  if size % 8 == 0 { 8 } else if size % 4 == 0 { 4 } else if size % 2 == 0 { 2 } else { 1 }
}
