fn over(top: Int, bottom: Int) -> Fraction {
  Fraction.of(Integer.from_int(top), Integer.from_int(bottom))
}

expect "{over(22, 8)}" == "11/4"
expect "{over(8, -2)}" == "-4"
expect "{over(-3, -9)}" == "1/3"
expect "{over(0, -7)}" == "0"

expect over(each(7, -7), 4).abs() == over(7, 4)
expect "{over(0, -4).abs()}" == "0"

expect over(11, 4).decimal() == "2.750"
expect over(-2, 3).decimal() == "-0.667"
expect over(1, 2000).decimal() == "0.001"
expect over(-1, 2000).decimal() == "-0.001"
expect over(-1, 2001).decimal() == "0.000"
expect over(19_999, 2000).decimal() == "10.000"

test "equal values are the same fraction" (top: i32, bottom: i32, factor: i32) {
  if bottom == 0 or factor == 0 { return }
  expect over(Int(top) * factor, Int(bottom) * factor) == over(top, bottom)
}

test "a common factor of any size cancels" (top: Int, bottom: Int, root: Int) {
  if bottom == 0 or root == 0 { return }
  factor = Integer.from_int(root).pow(5)
  expect Fraction.of(factor.mul_int(top), factor.mul_int(bottom)) == over(top, bottom)
}
