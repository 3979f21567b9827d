// The logarithm that the claims about work use. Nothing here is compiled.

// How many binary digits `n` has.
pub spec fn bits(n: Int) -> Int {
  claim result >= 0

  if n <= 0 { 0 } else { 1 + bits(n / 2) }
}

pub proof fn fewer_bits(smaller: Int, larger: Int) {
  require smaller <= larger
  claim bits(smaller) <= bits(larger)

  if smaller > 0 { fewer_bits(smaller / 2, larger / 2) }
}
