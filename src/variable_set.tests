fn set_of(numbers: [u8]) -> VariableSet {
  var set = VariableSet()
  for number in numbers { set.add(Word.of(VariableId(Int(number)))) }
  set
}

test "a set has a word for each block that it uses, however it was built" (
  a: List<u8>,
  b: List<u8>,
) {
  var set = set_of(a), expected = List<Word>()
  set.add_all(set_of(b))
  for block in 0..4 {
    in_block = Set.of(a + b).keys().filter(number => number / 64 == block)
    bits = in_block.sum(number => u64(1) << (number % 64))
    if bits != 0 { expected.push(Word { block: u32(block), bits }) }
  }

  expect set.words == expected
  expect set.first() == (a + b).min().map(number => VariableId(Int(number)))
  expect set.count() == Set.of(a + b).size
}

test "adding says what the block already had" {
  var set = set_of([1, 130])
  expect set.add(Word { block: 1, bits: 3 }) == 0
  expect set.add(Word { block: 2, bits: 5 }) == 4
  expect set.add(Word { block: 1, bits: 1 }) == 3
}
