fn integer(n: Int) -> big.Integer { big.Integer.from_int(n) }

test "an integer is only divided where nothing is left over" {
  expect integer(-12).divided_by(integer(4)) == integer(-3)
  expect integer(7).divided_by(integer(2)) is none
  expect integer(0).divided_by(integer(0)) is none
}

test "only 1 and -1 have negative powers among the integers" {
  expect integer(-2).raised_to(integer(5)) == integer(-32)
  expect integer(0).raised_to(integer(0)) == integer(1)
  expect integer(-1).raised_to(integer(-3)) == integer(-1)
  expect integer(each(-2, 0, 2)).raised_to(integer(-1)) is none
}

test "-1, 0 and 1 can be raised to any power" {
  huge = integer(10).pow(40)
  expect integer(-1).raised_to(huge) == integer(1)
  expect integer(-1).raised_to(huge.add_int(1)) == integer(-1)
  expect integer(0).raised_to(huge) == integer(0)
}

test "powers of an integer multiply as their exponents add" (base: i8, a: i8, b: i8) {
  first = integer(base).raised_to(integer(a)) else return
  second = integer(base).raised_to(integer(b)) else return
  expect integer(base).raised_to(integer(Int(a) + b)) == first.times(second)
}

test "a float has no quotient or power where a real number has none" {
  expect F64(1).divided_by(4.0) == 0.25 and F64(4).raised_to(-0.5) == 0.5
  expect F64(1).divided_by(0.0) is none
  expect F64(0).raised_to(-1.0) is none
  expect F64(-4).raised_to(0.5) is none
}
