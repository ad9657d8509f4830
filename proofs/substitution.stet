// Lemmas about substitution.

part of substitution

// A variable that the formula doesn't use needs no value, and makes no difference if it has one.
proof fn unused_variable<N: Arithmetic>(formula: Formula<N>, earlier: [Definition<N>], name: Str) {
  decreases formula.extent(earlier)
  claim every point: Point, value: Rational {
    set = point.setting(name, value)
    if formula.is_arithmetic_after(earlier, set.names) and not formula.uses_after(earlier, name) {
      formula.is_arithmetic_after(earlier, point.names)
        and formula.value_after(earlier, point.names, point.values)
          == formula.value_after(earlier, set.names, set.values)
    }
  }

  match formula {
    :constant(_) | :variable(_) | :call(_, _) => {}
    :sum(a, b) | :difference(a, b) | :product(a, b) | :quotient(a, b) | :raised(a, b, _) => {
      unused_variable(a, earlier, name)
      unused_variable(b, earlier, name)
    }
    :power(a, _) | :exponential(_, a) => unused_variable(a, earlier, name)
    :named(at) => if at < earlier.size { unused_variable(earlier[at].formula, earlier[..at], name) }
    :with_names(own, body) => unused_variable(body, own.value, name)
  }
}
