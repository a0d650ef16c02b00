fn set_of(ids: [u8]) -> VariableSet {
  var set = VariableSet()
  for id in ids { set.add(Block.of(VariableId(Int(id)))) }
  set
}

test "a set has just the blocks that it uses, however it was built" (a: List<u8>, b: List<u8>) {
  var set = set_of(a), expected = List<Block>()
  set.add_all(set_of(b))
  for block in 0..4 {
    in_block = Set.of(a + b).keys().filter(id => id / 64 == block)
    bits = in_block.sum(id => u64(1) << (id % 64))
    if bits != 0 { expected.push(Block { number: u32(block), bits }) }
  }

  expect set.blocks == expected
  expect set.first() == (a + b).min().map(id => VariableId(Int(id)))
  expect set.count() == Set.of(a + b).size
}

test "adding says what the block already had" {
  var set = set_of([1, 130])
  expect set.add(Block { number: 1, bits: 3 }) == 0
  expect set.add(Block { number: 2, bits: 5 }) == 4
  expect set.add(Block { number: 1, bits: 1 }) == 3
}
