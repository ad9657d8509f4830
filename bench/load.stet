// Times the work of a plotter and a table maker that read the value at every point.
//
// Its arguments are how many rounds to run, and a word that picks formulas by their titles. The
// checksums go to standard output, so that builds can be compared, and the times go to the log.

import big { Integer }
import random
import recurrences { Arithmetic, Axis, Formula, Fraction, Stepper }

const fresh_steppers = 5000
const jumps = 20_000
const steps_after = 100

// Each of these gives a number's share of a checksum.
fn float_digest(number: F64) -> F64 { number }
fn integer_digest(number: Integer) -> F64 { F64(u16.wrap(number.magnitude.limbs.first() else 0)) }

fn fraction_digest(number: Fraction) -> F64 {
  integer_digest(number.numerator) - integer_digest(number.denominator)
}

// A formula on a grid that has `side` points along each axis.
data Job<N: Arithmetic> { title: Text, formula: Formula<N>, axes: List<Axis<N>>, side: Size }

fn read_row<N: Arithmetic>(edit stepper: Stepper<N>, count: Size, digest: fn(N) -> F64) -> F64 {
  var total = 0.0
  for _ in 0..count {
    if stepper.value() is some(value) { total += digest(value) }
    stepper.step()
  }

  total
}

fn sweep<N: Arithmetic>(job: Job<N>, digest: fn(N) -> F64) -> F64 {
  var stepper = Stepper(job.formula, job.axes), total = 0.0
  for _ in 0..(if job.axes.size == 2 { job.side } else { 1 }) {
    total += read_row(edit stepper, job.side, digest)
    stepper.step_along(0)
  }

  total
}

fn make_afresh<N: Arithmetic>(job: Job<N>, digest: fn(N) -> F64) -> F64 {
  var total = 0.0
  for _ in 0..fresh_steppers {
    var stepper = Stepper(job.formula, job.axes)
    total += read_row(edit stepper, steps_after, digest)
  }

  total
}

fn jump_around<N: Arithmetic>(job: Job<N>, digest: fn(N) -> F64) -> F64 {
  var stepper = Stepper(job.formula, job.axes), position = job.axes.map(_ => Size(0))
  var rng = random.new(1), total = 0.0
  for _ in 0..jumps {
    for edit steps in position { steps = rng.below(job.side) }
    stepper.jump_to(position)
    total += read_row(edit stepper, steps_after, digest)
  }

  total
}

fn timed<E>(edit times: Text, label: Str, work: fn() -> F64 fails E) -> F64 fails E {
  started = Clock.monotonic()
  total = work()
  milliseconds = (Clock.monotonic() - started).float_seconds() * 1000.0
  times.add("  {label} {milliseconds.to_fixed(1).pad_start(7)} ms")
  total
}

fn run<N: Arithmetic>(jobs: [Job<N>], word: Str, digest: fn(N) -> F64) {
  for job in jobs {
    if not job.title.contains(word) { continue }
    var times = job.title.pad_end(10)
    swept = timed(edit times, "sweep", () => sweep(job, digest))
    made = timed(edit times, "afresh", () => make_afresh(job, digest))
    jumped = timed(edit times, "jumps", () => jump_around(job, digest))
    Console.print("{job.title}: {swept} {made} {jumped}")
    _ = Stderr.write("{times}\n")
  }
}

// Returns the sum of each coefficient times a power of the variable, from the power 0.
fn polynomial<N: Arithmetic>(name: Str, coefficients: [Formula<N>]) -> Formula<N> {
  var sum = coefficients[0]
  for power in 1..coefficients.size {
    sum = sum.plus(coefficients[power].times(Formula<N>.variable(name).to_the(power)))
  }

  sum
}

// Returns 1, -2, 3 and so on, from the one after `skipped`.
fn alternating<N: Arithmetic>(count: Size, skipped: Size = 0) -> List<Formula<N>> {
  List.filled_by(count, k => Formula<N>.whole((skipped + k + 1) * if k % 2 == 0 { 1 } else { -1 }))
}

fn sine(angle: F64) -> F64? { angle.sin() }

fn plots() -> List<Job<F64>> {
  (x, y) = (Formula<F64>.variable("x"), Formula<F64>.variable("y"))
  bell = x.to_the(2).negated().minus(y.to_the(2)).as_exponent_of(F64(1).exp())
  formulas = [
    ("cubic", polynomial("x", alternating<F64>(4))),
    ("degree 10", polynomial("x", alternating<F64>(11))),
    ("surface", polynomial("y", List.filled_by(4, k => polynomial("x", alternating<F64>(4, k))))),
    ("bell", bell),
    ("sine", bell.times(x.through("sin", sine))),
    ("quotient", x.over(x.to_the(2).plus(y.to_the(2)).plus(Formula<F64>.whole(1)))),
  ]

  axes = ["y", "x"].map(name => Axis { name, start: -2.0, step: 0.001 })
  formulas.map(((title, formula)) => Job { title, formula, axes, side: 4000 })
}

fn integer_table() -> Job<Integer> {
  axis = Axis { name: "x", start: Integer.from_int(0), step: Integer.from_int(1) }
  formula = polynomial("x", alternating<Integer>(11))
  Job { title: "integers", formula, axes: [axis], side: 2_000_000 }
}

fn fraction_table() -> Job<Fraction> {
  axis = Axis { name: "x", start: Fraction(0), step: Fraction(1, 100) }
  formula = polynomial("x", List.filled_by(6, k => Formula.constant(Fraction(2 * k - 3, k + 2))))
  Job { title: "fractions", formula, axes: [axis], side: 300_000 }
}

fn main() {
  arguments = Env.args()
  rounds = arguments.get(0)?.to_int() else 1
  word = arguments.get(1)?.utf8() else ""
  for _ in 0..rounds {
    run(plots(), word, float_digest)
    run([integer_table()], word, integer_digest)
    run([fraction_table()], word, fraction_digest)
  }
}
