test "entries are counted, whether or not they fill their last batch" {
  size = each(0, 1, 255, 256, 257, 1000)
  entries = gpu.Buffer.of(List.filled_by(size, k => if k % 3 == 0 { none } else { some(u32(0)) }))
  expect count(entries, entry => entry is none).get() == size.ceil_div(3)
  expect count(entries, entry => entry is not none).get() == size - size.ceil_div(3)
}
