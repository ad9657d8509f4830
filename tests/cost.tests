// Compares the cost that a stepper reports with the arithmetic that it's seen to do.

import random
import recurrences { Arithmetic, Axis, Cost, Definition, Formula, Stepper }
import ./model { Word, random_axes, random_formula }

port Meter {
  note(work: Work)
  take_reading() -> Cost
}

type Work = addition | multiplication | direct_evaluation

type Tally { cost: Cost = Cost {} }

Tally is Meter {
  fn note(edit self, work: Work) {
    match work {
      :addition => @cost.additions += 1
      :multiplication => @cost.multiplications += 1
      :direct_evaluation => @cost.direct_evaluations += 1
    }
  }

  fn take_reading(edit self) -> Cost { replace(edit @cost, Cost {}) }
}

with Meter = Tally {}

// A number that reports each operation on it.
data Metered { word: Word }

Metered is Shown {
  fn text(self) -> Text { "{@word}" }
}

Metered is Arithmetic {
  fn from_int(n: Int) -> Metered { Metered { word: Word.from_int(n) } }

  fn plus(self, other: Metered) -> Metered {
    Meter.note(:addition)
    Metered { word: @word.plus(other.word) }
  }

  fn times(self, other: Metered) -> Metered {
    Meter.note(:multiplication)
    Metered { word: @word.times(other.word) }
  }

  fn divided_by(self, divisor: Metered) -> Metered? {
    Meter.note(:direct_evaluation)
    Metered { word: try @word.divided_by(divisor.word) }
  }

  fn raised_to(self, exponent: Metered) -> Metered? {
    Meter.note(:direct_evaluation)
    Metered { word: try @word.raised_to(exponent.word) }
  }
}

fn metered(formula: Formula<Word>) -> Formula<Metered> {
  match formula {
    :constant(word) => :constant(Metered { word })
    :variable(name) => :variable(name)
    :sum(a, b) => metered(a).plus(metered(b))
    :difference(a, b) => metered(a).minus(metered(b))
    :product(a, b) => metered(a).times(metered(b))
    :quotient(a, b) => metered(a).over(metered(b))
    :power(a, exponent) => metered(a).to_the(exponent)
    :exponential(word, a) => metered(a).as_exponent_of(Metered { word })
    :raised(a, b, base) => :raised(Frozen.of(metered(a)), Frozen.of(metered(b)), base)
    :call(function, arguments) => {
      Formula<Metered>.call_of(function.name, on_words(_, function.apply), arguments.map(metered))
    }
    :named(index) => :named(index)
    :with_names(definitions, body) => {
      own = definitions.map(part => Definition { name: part.name, formula: metered(part.formula) })
      :with_names(Frozen.of(own), Frozen.of(metered(body)))
    }
  }
}

fn on_words(numbers: [Metered], apply: fn([Word]) -> Word?) -> Metered? {
  Metered { word: try apply(numbers.map(number => number.word)) }
}

fn metered_axis(axis: Axis<Word>) -> Axis<Metered> {
  Axis { name: axis.name, start: Metered { word: axis.start }, step: Metered { word: axis.step } }
}

test "a step does the work that its cost says" (seed: u64) {
  var rng = random.new(seed)
  axes = random_axes<Word>(edit rng)
  var stepper = Stepper(metered(random_formula(edit rng, axes, 4)), axes.map(metered_axis))
  for _ in 0..12 {
    axis = rng.below(axes.size)
    parts = stepper.direct_parts().filter(part => part.axis >= axis)
    cost = stepper.cost_along(axis)
    expect cost.direct_evaluations == parts.size

    _ = Meter.take_reading()
    stepper.step_along(axis)
    has_value = stepper.value() is not none
    var seen = Meter.take_reading()

    // A stored function can't reach the meter.
    seen.direct_evaluations += parts.count(
      part => part.formula is :call(_, _) | :with_names(_, :call(_, _))
    )
    if has_value {
      expect seen == cost
    } else {
      expect seen.additions <= cost.additions and seen.multiplications <= cost.multiplications
      expect seen.direct_evaluations <= cost.direct_evaluations
    }
  }
}
