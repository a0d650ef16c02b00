test "a layout worked by hand" {
  layout = pack<u32>([1, 12, 3, 16, 2, 8], size => size)
  expect layout.slots.map(slot => slot.content) == [16, 8, 12, 2, 1, 3]
  expect layout.slots.map(slot => slot.offset) == [0, 16, 24, 36, 38, 39]
  expect layout.size == 48
}

test "everything gets a slot, and only the last word is padded" (sizes: List<u32>) {
  layout = pack(sizes, size => size)
  expect layout.slots.map(slot => slot.content).sorted() == sizes.sorted()
  expect layout.slots.all(slot => slot.size == slot.content)
  expect layout.size == (sizes.sum(size => Int(size)) + 7) / 8 * 8
}
