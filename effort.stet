// Estimates how long it takes to evaluate a formula of floats, and to bound or restart a chain.
//
// The unit is about what one addition takes in `evaluate`. The weights come from timing a native
// program, and test/built/rows.stet checks what they lead to. Counting, unlike a clock, gives the
// same digits in every run.

import ./arithmetic { Arithmetic }
import ./float_part { Part }
import ./formula { Definition, Formula }
import ./plan { Level }

// An evaluation takes one unit for each operation and leaf, and these more: for a call or a power
// that isn't a count, for remembering a named part, and for each squaring in a count.
const per_heavy_operation = 5.0
const per_named_part = 3.0
const per_squaring = 0.5

// A bound is set up, and then walks the part's source, which takes as long as this many
// evaluations.
const bound_setup = 5.0
const bound_evaluations = 1.7

// A restart is set up too, and then converts the source. That takes as long as this many
// evaluations, and more for each of the chain's links, since each operation may work on all of
// them.
const restart_setup = 20.0
const restart_evaluations = 6.0
const restart_evaluations_per_link = 0.5

// It also multiplies out polynomials, which takes this much for each pair of their links. Setting
// up one product takes about as long as a few more links on each side would.
const per_link_product = 0.55
const product_setup_links = 2.0

// What it takes to find one bound for a chain, and to give it new links.
pub data Effort { bound: F64, restart: F64 }

pub fn Effort.of<N: Arithmetic>(part: Part<N>, levels: [Level<N>]) -> Effort {
  var tally = Tally { variable: levels[part.axis].axis.name }
  _ = part.walk(formula => tally.add(formula, part.definitions.value))
  links = F64(part.end_slot - part.first_slot)
  converting = (restart_evaluations + restart_evaluations_per_link * links) * tally.evaluation
  Effort {
    bound: bound_setup + bound_evaluations * tally.evaluation,
    restart: restart_setup + converting + per_link_product * tally.link_products,
  }
}

// Returns what it takes to evaluate the whole formula at one point.
pub fn evaluation_effort<N: Arithmetic>(formula: Formula<N>) -> F64 {
  var tally = Tally { variable: "" }
  _ = tally.add(formula, [])
  tally.evaluation
}

type Tally {
  variable: Str,
  evaluation: F64 = 0.0,
  // How many pairs of links it takes to multiply out the polynomials in that variable.
  link_products: F64 = 0.0,
  // The degrees of the named parts that have been counted.
  degrees: Map<Size, F64> = Map(),
}

// Counts a formula, and returns its degree as it's written.
// allow(may-not-terminate): each call is for an operand or an earlier definition.
fn Tally.add<N: Arithmetic>(edit self, formula: Formula<N>, definitions: [Definition<N>]) -> F64 {
  @evaluation += 1.0
  match formula {
    :constant(_) => 0.0
    :variable(name) => if name == @variable { 1.0 } else { 0.0 }
    :sum(a, b) | :difference(a, b) | :quotient(a, b) =>
      max(@add(a, definitions), @add(b, definitions))
    :product(a, b) => @add_product(@add(a, definitions), @add(b, definitions))
    :power(base, exponent) => @add_power(@add(base, definitions), exponent)
    :exponential(_, a) => {
      _ = @add(a, definitions)
      @add_heavy()
    }
    :raised(a, b, _) => {
      _ = (@add(a, definitions), @add(b, definitions))
      @add_heavy()
    }
    :call(_, arguments) => {
      for argument in arguments.value { _ = @add(argument, definitions) }
      @add_heavy()
    }
    :named(index) => {
      if @degrees.get(index) is some(degree) { return degree }
      @evaluation += per_named_part
      degree = @add(definitions[index].formula, definitions)
      @degrees[index] = degree
      degree
    }
    :with_names(own, body) => {
      outer = replace(edit @degrees, Map())
      degree = @add(body, own.value)
      @degrees = outer
      degree
    }
  }
}

// These three count an operation, and return its degree. This one's is no polynomial.
fn Tally.add_heavy(edit self) -> F64 {
  @evaluation += per_heavy_operation
  0.0
}

fn Tally.add_product(edit self, left: F64, right: F64) -> F64 {
  // A chain has one more link than its degree.
  beyond_degree = 1.0 + product_setup_links
  @link_products += (left + beyond_degree) * (right + beyond_degree)
  left + right
}

// allow(may-not-terminate): each call halves the exponent.
fn Tally.add_power(edit self, base: F64, exponent: Size) -> F64 {
  if exponent <= 1 { return base * F64(exponent) }
  @evaluation += per_squaring
  even = @add_power(@add_product(base, base), exponent / 2)
  if exponent % 2 == 0 { even } else { @add_product(even, base) }
}
