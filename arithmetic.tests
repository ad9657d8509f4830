fn whole(n: Int) -> big.Integer { big.Integer.from_int(n) }

test "an integer is only divided where nothing is left over" {
  expect whole(-12).divided_by(whole(4)) == whole(-3)
  expect whole(7).divided_by(whole(2)) is none
  expect whole(0).divided_by(whole(0)) is none
}

test "only 1 and -1 have negative powers among the integers" {
  expect whole(-2).raised_to(whole(5)) == whole(-32)
  expect whole(0).raised_to(whole(0)) == whole(1)
  expect whole(-1).raised_to(whole(-3)) == whole(-1)
  expect whole(each(-2, 0, 2)).raised_to(whole(-1)) is none
}

test "-1, 0 and 1 can be raised to any power" {
  huge = whole(10).pow(40)
  expect whole(-1).raised_to(huge) == whole(1)
  expect whole(-1).raised_to(huge.add_int(1)) == whole(-1)
  expect whole(0).raised_to(huge) == whole(0)
}

test "powers of an integer multiply as their exponents add" (base: i8, a: i8, b: i8) {
  first = whole(base).raised_to(whole(a)) else return
  second = whole(base).raised_to(whole(b)) else return
  expect whole(base).raised_to(whole(Int(a) + b)) == first.times(second)
}

test "a float has no quotient or power where a real number has none" {
  expect F64(1).divided_by(4.0) == 0.25 and F64(4).raised_to(-0.5) == 0.5
  expect F64(1).divided_by(0.0) is none
  expect F64(0).raised_to(-1.0) is none
  expect F64(-4).raised_to(0.5) is none
}
