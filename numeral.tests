import ./tests/model { Word }

fn value_of<N: Arithmetic>(text: Str) -> N? { (try Numeral.at_start_of(text)).value<N>() }

test "a number is as long as it can be" {
  (text, number) = each(
    ("12x", "12"),
    ("0.25.5", "0.25"),
    (".5e", ".5"),
    ("5.+1", "5."),
    ("1e+3e", "1e+3"),
    ("1E-3", "1E-3"),
    ("2e+x", "2"),
    ("2é", "2"),
  )

  expect Numeral.at_start_of(text)?.text == number
  expect Numeral.at_start_of(each("", ".", ".e1", "e1", "-1", " 1")) is none
}

test "an exact type takes a number's exact value, if it has it" {
  expect value_of<Fraction>("00.1250") == Fraction(1, 8)
  expect value_of<Fraction>("0.0e-99999999999999999999") == Fraction(0)
  expect value_of<Integer>("2.5e1") == Integer.from_int(25)
  expect value_of<Integer>("1200e-2") == Integer.from_int(12)
  expect value_of<Integer>("3e30") == Integer.from_int(10).pow(30).mul_int(3)
  expect value_of<Integer>("0.5") is none
  expect value_of<Integer>("3e99999999999999999") is none
  expect value_of<Word>("0.2")?.times(Word.from_int(5)) == Word.from_int(1)
  expect value_of<Word>("0.5") is none
}

test "a float takes the nearest value, if that's finite" {
  expect value_of<F64>("0.1") == 0.1
  expect value_of<F64>("9007199254740993.0000000000000000001") == 9007199254740994.0
  expect value_of<F64>("1e-99999999999999999999") == 0.0
  expect value_of<F64>("1e309") is none
}

test "a number is whole by its exact value, and not by a float's" {
  expect Numeral.at_start_of("2.50e1")?.to_int() == 25
  expect Numeral.at_start_of("2.0000000000000000001")?.is_whole() == false
  expect Numeral.at_start_of("1e99999999999999999999") is some(huge)
    and huge.is_whole()
    and huge.to_int() is none
}

test "any digits, point and exponent mean what they do at school" (
  digits: u32,
  point: u8,
  power: i8,
) {
  padded = "{digits}".pad_start(12, '0')
  places = point % 13
  text = "{padded[..12 - places]}.{padded[12 - places..]}e{power}"
  scale = Fraction(10).raised_to(Fraction(Int(power) - places)) else panic("ten has every power")
  expect value_of<Fraction>(text) == Fraction(digits).times(scale)
}
