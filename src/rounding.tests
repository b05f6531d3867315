test "a root is rounded up, however large it is" (low: u32, power: u8) {
  root = Integer.from_int(low).add_int(2).shl(power)
  expect root_rounded_up(root.mul(root).sub_int(1)) == root
  expect root_rounded_up(root.mul(root)) == root
  expect root_rounded_up(root.mul(root).add_int(1)) == root.add_int(1)
}
