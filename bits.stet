// What the proofs need to know about halving. Nothing here is compiled.

// How many binary digits `n` has.
pub spec fn bits(n: Int) -> Int {
  claim result >= 0

  if n <= 0 { 0 } else { 1 + bits(n / 2) }
}

pub proof fn fewer_bits(smaller: Int, larger: Int) {
  require smaller <= larger
  claim bits(smaller) <= bits(larger)

  if smaller > 0 { fewer_bits(smaller / 2, larger / 2) }
}

pub proof fn bits_is_bit_width(n: Size) {
  claim bits(n) == n.bit_width()

  if n > 0 { bits_is_bit_width(n / 2) }
}

pub spec fn is_power_of_two(n: Int) -> Bool {
  claim if result { n >= 1 }

  n == 1 or (n > 1 and n % 2 == 0 and is_power_of_two(n / 2))
}

pub proof fn shift_is_power_of_two(shift: Int) {
  require shift >= 0
  claim is_power_of_two(1 << shift)

  if shift > 0 { shift_is_power_of_two(shift - 1) }
}

pub proof fn powers_of_two_are_apart(smaller: Int, larger: Int) {
  require is_power_of_two(smaller), is_power_of_two(larger), smaller < larger
  claim 2 * smaller <= larger

  if smaller > 1 { powers_of_two_are_apart(smaller / 2, larger / 2) }
}

pub proof fn fewer_bits_below_power_of_two(n: Int, power: Int) {
  require is_power_of_two(power), n < power
  claim bits(n) <= bits(power / 2)

  if power > 1 { fewer_bits_below_power_of_two(n / 2, power / 2) }
}

pub proof fn top_bit_is_over_half(n: Size, top: Int) {
  require top == (1 << n.bit_width()) >> 1
  claim if n == 0 { top == 0 } else { is_power_of_two(top) and n < 2 * top }

  if n > 0 { shift_is_power_of_two(n.bit_width() - 1) }
}
