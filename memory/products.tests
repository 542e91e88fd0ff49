type Halvings = Int where 0 <= it <= 32

test "a product of tiny chances, each counted many times, doesn't underflow" (
  factors: List<(Halvings, u8)>,
) {
  var powers = Powers<lanes>.new(255), expected = 0
  for (halvings, count) in factors + List.filled(8, (Halvings(28), u8(1))) {
    powers.multiply([F32(1).ldexp(-halvings); lanes], count, F32(1).ldexp(halvings))
    expected -= halvings * count
  }

  expect powers.product().log2().all(log2 => log2.is_near(F64(expected), 1e-6))
}
