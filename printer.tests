import ./fraction { Fraction }
import ./helpers { x, y }

test "a formula is shown with the parentheses that it needs" {
  expect "{x().minus(y().minus(x())).times(y().to_the(2))}" == "(x - (y - x)) * y^2"
  expect "{x().over(x().times(y())).plus(x().to_the(2).to_the(3))}" == "x / (x * y) + (x^2)^3"
  expect "{x().negated().as_exponent_of(Fraction(1, 2))}" == "(1/2)^(-1 * x)"
}

data Complex { real: Int, imaginary: Int }

Complex is Shown {
  fn text(self) -> Text { "{@real}+{@imaginary}i" }
}

Complex is Arithmetic {
  fn from_int(n: Int) -> Complex { Complex { real: n, imaginary: 0 } }

  fn plus(self, other: Complex) -> Complex {
    Complex { real: @real + other.real, imaginary: @imaginary + other.imaginary }
  }

  fn times(self, other: Complex) -> Complex {
    Complex {
      real: @real * other.real - @imaginary * other.imaginary,
      imaginary: @real * other.imaginary + @imaginary * other.real,
    }
  }
}

test "a number that's shown as a sum is put in parentheses" {
  z = Formula<Complex>.variable("z")
  c = Formula<Complex>.constant(Complex { real: 1, imaginary: 2 })
  expect "{c.times(z).minus(c)}" == "(1+2i) * z - (1+2i)"
}
