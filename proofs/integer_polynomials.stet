// A polynomial over the integers means the same in plain Ints as in the rationals.

part of proved

proof fn on_one_axis(polynomial: Formula<Integer>, axis: Axis<Integer>, x: Int) {
  require is_polynomial_in(polynomial, axis.name)

  spec names = names_of([axis])
  claim polynomial.is_arithmetic_in(names) and polynomial.is_polynomial_over(names[..0])
  claim polynomial.degree_in(names[0]) == degree(polynomial)
  claim polynomial.value_at(names, [integer(x)]) == integer(exact_at(polynomial, x))

  if polynomial is :sum(a, b) | :difference(a, b) | :product(a, b) {
    on_one_axis(a, axis, x)
    on_one_axis(b, axis, x)
  } else if polynomial is :power(base, exponent) {
    on_one_axis(base, axis, x)
    rational.power_of_integer(exact_at(base, x), exponent)
  }
}

proof fn equal_by_values(a: [Integer], b: [Integer]) {
  require exacts(a) == exacts(b)
  claim a == b

  prove every at in 0..a.size { a[at] == b[at] } by { a[at].equals_by_value(b[at]) }
}
