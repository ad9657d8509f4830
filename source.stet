// Keeps track of which formula each chain of floats stands for. It does nothing for other numbers.
//
// A chain of floats drifts as it's stepped. To bound its error or to restart it, a stepper needs
// its *source*, which is the formula that it stands for. A term is given one before it's used as an
// operand, unless it's only used to work out another's links. There are three kinds:
// - Most terms were converted from a piece of the user's formula, which is their source.
// - The algebra also adds and multiplies terms that weren't side by side, as it does x^2 and x in
//   x^2 + f(x) + x. The source of such a *merge* is the sum or the product of theirs. It's made a
//   named part, since otherwise merging it with itself, as a power does, would double its walk.
// - The algebra may multiply by a divisor's inverse, whose source is 1 over the divisor's.
//
// A term can also stop depending on an axis only by rounding, as e^(-x^4) does in tiny steps. That
// leaves no chain in which to see the error, so the part is *lost*, and the plan can't be used.

import ./arithmetic { Arithmetic }
import ./chain { Operator }
import ./formula { Definition, Definitions, Formula }
import ./term { Chain, Computed, Term }

pub type Source<N: Arithmetic> = Frozen<Formula<N>>

// Whether a conversion's chains cover every part of its formula that varies. If a part is lost, the
// stepper evaluates every point directly.
pub type Coverage = complete | part_lost | unchecked

// What's noted in the course of one conversion.
pub type Ledger<N: Arithmetic> {
  // The named parts that sources may use: the formula's own, and then the merges.
  pub readonly definitions: Definitions<N>,
  pub readonly coverage: Coverage,
}

pub fn Ledger.for_plan(take definitions: Definitions<N>) -> Ledger<N> {
  Ledger { definitions, coverage: if N.is_float { :complete } else { :unchecked } }
}

// A restarted chain keeps the source and the slots that it had, so nothing needs to be noted.
pub fn Ledger.for_restart(take definitions: Definitions<N>) -> Ledger<N> {
  Ledger { definitions, coverage: :unchecked }
}

// Whether the sources will be used.
pub inline fn Ledger.is_kept(self) -> Bool { N.is_float and @coverage == :complete }

// Giving a term its source.

pub inline fn with_source<N: Arithmetic>(take term: Term<N>, source: Source<N>) -> Term<N> {
  if not N.is_float { return term }
  match take term {
    :constant(number) => :constant(number)
    :chain(chain) => :chain(Chain { ..chain, source })
    :computed(computed) => :computed(Computed { ..computed, source })
  }
}

// Returns a term that's the sum or the product of `a` and `b`, with a new merge as its source.
pub inline fn Ledger.merge(
  edit self,
  take term: Term<N>,
  operator: Operator,
  a: Term<N>,
  b: Term<N>,
) -> Term<N> {
  if not @is_kept() or term is :constant(_) { return term }
  (left, right) = (source_of(a) else return term, source_of(b) else return term)
  formula: Formula<N> = if operator == :add { :sum(left, right) } else { :product(left, right) }
  @definitions.edit_value(all => all.push(Definition { name: "merged", formula }))
  with_source(term, Frozen.of(:named(@definitions.value.size - 1)))
}

// The same, for a product on the way to a power. A polynomial's products always become one chain,
// which is then given the whole power as its source, so they need none.
pub inline fn Ledger.merge_for_power(
  edit self,
  take term: Term<N>,
  a: Term<N>,
  b: Term<N>,
) -> Term<N> {
  if term is :chain(chain) and chain.operator == :add { return term }
  @merge(term, :multiply, a, b)
}

// Returns a term that's 1 divided by another, with that quotient as its source.
pub inline fn as_inverse<N: Arithmetic>(take term: Term<N>, divisor: Term<N>) -> Term<N> {
  if not N.is_float or term is :constant(_) { return term }
  source = source_of(divisor) else return term
  with_source(term, Frozen.of(:quotient(Frozen.of(Formula<N>.whole(1)), source)))
}

fn source_of<N: Arithmetic>(term: Term<N>) -> Source<N>? {
  match term {
    :constant(number) => Frozen.of(Formula<N>.constant(number))
    :chain(chain) => chain.source
    :computed(computed) => computed.source
  }
}

// Noticing a lost part.

// Notes a loss if two chains were merged into a term that doesn't depend on their axis.
pub inline fn Ledger.check_merge(edit self, merged: Term<N>, a: Term<N>, b: Term<N>) {
  if @is_kept() and merged.axis() < max(a.axis(), b.axis()) { @coverage = :part_lost }
}

// Notes a loss if a formula became a term that doesn't depend on an axis that its operands do.
pub inline fn Ledger.check_conversion(
  edit self,
  formula: Formula<N>,
  operands: [Term<N>],
  converted: Term<N>,
) {
  if not @is_kept() or operands.all(operand => operand.axis() <= converted.axis()) { return }

  // These two drop their variables with no rounding.
  var seen = Set<Size>()
  if formula is :power(_, 0) or is_zero(formula, @definitions.value, edit seen) { return }
  @coverage = :part_lost
}

// Whether the formula is 0, or is written with a factor of 0. It skips the named parts that have
// been `seen`.
// allow(may-not-terminate): each call is for an operand or an earlier definition.
fn is_zero<N: Arithmetic>(
  formula: Formula<N>,
  definitions: [Definition<N>],
  edit seen: Set<Size>,
) -> Bool {
  match formula {
    :constant(number) => number == N.from_int(0)
    :product(a, b) => is_zero(b, definitions, edit seen) or is_zero(a, definitions, edit seen)
    :named(index) => seen.add(index) and is_zero(definitions[index].formula, definitions, edit seen)
    else => false
  }
}
