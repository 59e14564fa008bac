test "the greatest divisor is the library's" (a: i32, b: i32, shared: Int) {
  (first, second) = (Integer.from_int(a).mul_int(shared), Integer.from_int(b).mul_int(shared))
  expect greatest_divisor(first, second) == first.magnitude.gcd(second.magnitude).to_integer()
}
