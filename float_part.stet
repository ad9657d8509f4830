// The chains of floats whose errors are watched, and how one is restarted from its formula.

import ./arithmetic { Arithmetic }
import ./chain { Operator }
import ./conversion { Scope, convert }
import ./formula { Definitions, Formula }
import ./grid { Axis }
import ./plan { Input, Level }
import ./source { Ledger, Source }
import ./term { Algebra, Term }

// A chain of floats whose value goes to an operation, or is the formula's. Any other chain only
// gives a link its start.
pub type Part<N: Arithmetic> {
  // It's private so that other modules have to read it by `walk`, which can't run out of stack.
  source: Source<N>,
  // The named parts that its source may use.
  pub readonly definitions: Definitions<N>,
  pub readonly axis: Size,
  pub readonly kind: Kind<N>,
  pub readonly first_slot: Size,
  pub readonly end_slot: Size,
  // Whether any of its links starts from an outer level.
  pub readonly is_nested: Bool,
  // How many radians an angle moves when the part, or an exponent's power, moves by 1.
  pub readonly leverage: F64,
}

// An exponential is a chain of products, and the others are chains of sums. An exponent is a
// polynomial that this base is raised to by direct evaluation, so it's the power that has to be
// right.
pub type Kind<N: Arithmetic> = polynomial | exponential | exponent(N)

// Returns the part for a term whose value is at this input, or none unless the term is a chain. If
// the term is an exponent, `base` is what's raised to it.
pub inline fn Part.of(
  term: Term<N>,
  input: Input<N>,
  definitions: Definitions<N>,
  base: N?,
  leverage: F64,
) -> Part<N>? {
  (:chain(chain), :slot(first_slot)) = (term, input) else return none
  Part {
    source: try chain.source,
    definitions,
    axis: chain.axis,
    kind: match (chain.operator, base) {
      (:multiply, _) => :exponential
      (:add, some(number)) => :exponent(number)
      (:add, none) => :polynomial
    },
    first_slot,
    end_slot: first_slot + chain.links.size,
    is_nested: chain.links.any(link => link is not :constant(_)),
    leverage,
  }
}

pub fn Part.operator(self) -> Operator {
  if @kind is :exponential { :multiply } else { :add }
}

// Returns what `visit` gives for the part's source. It has to remember its answers for named parts.
//
// A source's merges can lead far deeper than the formula does. So each of those is visited first,
// from the earliest. Then every visit finds its operands already known, and stays shallow.
pub inline fn Part.walk<N, T, E>(self, visit: fn(Formula<N>) -> T fails E) -> T fails E {
  for index in @merges() { _ = visit(:named(index)) }
  visit(@source)
}

// Returns the named sums and products that the source is gathered from, with the earliest first.
fn Part.merges(self) -> List<Size> {
  :named(last) = @source.value else return []
  var found: List<Size> = [last], seen = Set<Size>(), done = 0
  while done < found.size {
    if @definitions.value[found[done]].formula is :sum(a, b) | :product(a, b) {
      if a.value is :named(index) and seen.add(index) { found.push(index) }
      if b.value is :named(index) and seen.add(index) { found.push(index) }
    }

    done += 1
  }

  found.sort()
  found
}

// Converts a part again, with its chain starting at this position and the other variables as
// constants. Returns a link for each of its slots, or none if it's no longer such a chain.
pub fn Part.links_at(self, levels: [Level<N>], position: [Size]) -> List<N>? {
  axes = List.filled_by(levels.size, at => {
    axis = levels[at].axis
    step = if at == @axis { axis.step } else { N.from_int(0) }
    Axis { name: axis.name, start: axis.at(position[at]), step }
  })

  var algebra = Algebra(Ledger.for_restart(@definitions))
  var scope = Scope { definitions: @definitions }
  usable: ProofOnly<Size> = proof_only(@definitions.value.size)
  converted = @walk(formula => convert(formula, axes, edit scope, edit algebra, usable)) catch _ {
    panic("each variable has an axis")
  }

  var links = List<N>()
  links.reserve_exact(@end_slot - @first_slot)
  if not converted.list_numbers(@axis, @operator(), edit links) { return none }
  if links.size > @end_slot - @first_slot { return none }
  links.grow_to(@end_slot - @first_slot, N.from_int(@operator().identity))
  links
}
