// Estimates how long it takes to evaluate a formula of floats, and to bound or restart a chain.
//
// The unit is about what one addition takes in `evaluate`. The weights come from timing a native
// program, and test/built/rows.stet checks what they lead to. Counting, unlike a clock, gives the
// same digits in every run.

import ./arithmetic { Arithmetic }
import ./float_part { Part }
import ./formula { Definition, Formula }
import ./plan { Level }

// What it takes to find one bound for a chain, and to give it new links.
pub data Effort { bound: F64, restart: F64 }

pub fn Effort.of<N: Arithmetic>(part: Part<N>, levels: [Level<N>]) -> Effort {
  var tally = Tally { variable: levels[part.axis].axis.name }
  _ = part.walk(formula => tally.add(formula, part.definitions.value))
  links = F64(part.end_slot - part.first_slot)
  Effort {
    bound: 5.0 + 1.7 * tally.evaluation,
    restart: 20.0 + (6.0 + 0.5 * links) * tally.evaluation + 0.55 * tally.link_products,
  }
}

// Returns what it takes to evaluate the whole formula at one point.
pub fn evaluation_effort<N: Arithmetic>(formula: Formula<N>) -> F64 {
  var tally = Tally { variable: "" }
  _ = tally.add(formula, [])
  tally.evaluation
}

type Tally {
  variable: Str,
  evaluation: F64 = 0.0,
  // How many pairs of links it takes to multiply out the polynomials in that variable.
  link_products: F64 = 0.0,
  // The degrees of the named parts that have been counted.
  degrees: Map<Size, F64> = Map(),
}

// What a call or a power that isn't a count adds, and what remembering a named part does.
const heavy = 5.0
const remembering = 3.0

// Counts a formula, and returns its degree as it's written.
// allow(may-not-terminate): each call is for an operand or an earlier definition.
fn Tally.add<N: Arithmetic>(edit self, formula: Formula<N>, definitions: [Definition<N>]) -> F64 {
  @evaluation += 1.0
  match formula {
    :constant(_) => 0.0
    :variable(name) => if name == @variable { 1.0 } else { 0.0 }
    :sum(a, b) | :difference(a, b) | :quotient(a, b) =>
      max(@add(a, definitions), @add(b, definitions))
    :product(a, b) => @add_product(@add(a, definitions), @add(b, definitions))
    :power(base, exponent) => @add_power(@add(base, definitions), exponent)
    :exponential(_, a) => {
      _ = @add(a, definitions)
      @add_heavy()
    }
    :raised(a, b, _) => {
      _ = (@add(a, definitions), @add(b, definitions))
      @add_heavy()
    }
    :call(_, arguments) => {
      for argument in arguments.value { _ = @add(argument, definitions) }
      @add_heavy()
    }
    :named(index) => {
      if @degrees.get(index) is some(degree) { return degree }
      @evaluation += remembering
      degree = @add(definitions[index].formula, definitions)
      @degrees[index] = degree
      degree
    }
    :with_names(own, body) => {
      outer = replace(edit @degrees, Map())
      degree = @add(body, own.value)
      @degrees = outer
      degree
    }
  }
}

// These three count an operation, and return its degree. This one's is no polynomial.
fn Tally.add_heavy(edit self) -> F64 {
  @evaluation += heavy
  0.0
}

fn Tally.add_product(edit self, left: F64, right: F64) -> F64 {
  // Setting up takes about as long as two more links on each side would.
  @link_products += (left + 3.0) * (right + 3.0)
  left + right
}

// allow(may-not-terminate): each call halves the exponent.
fn Tally.add_power(edit self, base: F64, exponent: Size) -> F64 {
  if exponent <= 1 { return base * F64(exponent) }
  @evaluation += 0.5
  even = @add_power(@add_product(base, base), exponent / 2)
  if exponent % 2 == 0 { even } else { @add_product(even, base) }
}
