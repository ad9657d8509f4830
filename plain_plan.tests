// The plain way to convert a formula, with no shortcuts. The package has to make the same plan.

import ./recurrences {
  Action, Arithmetic, Axis, Definition, Direct, Formula, Input, Level, Operation, Operator, Plan,
  Recurrence,
}

type Term<N: Arithmetic> = constant(N) | chain(Chain<N>) | computed(Size, Size)

data Chain<N: Arithmetic> { axis: Size, operator: Operator, links: List<Term<N>> }
data Computation<N: Arithmetic> { axis: Size, action: Action<N>, operands: List<Term<N>> }

data Algebra<N: Arithmetic> {
  axes: List<Axis<N>>,
  computations: List<Computation<N>> = [],
  definitions: List<Definition<N>> = [],
  named: Map<Size, Term<N>> = Map(),
}

data Layout<N: Arithmetic> { levels: List<Level<N>>, slots: Map<Size, Size>, slot_count: Size = 0 }

pub fn plain_plan<N: Arithmetic>(formula: Formula<N>, axes: [Axis<N>]) -> Plan<N> {
  var algebra = Algebra<N> { axes }
  root = algebra.convert(formula)
  var needed = algebra.computations.map(computation => computation.action is :direct(_, _))
  root.mark(edit needed)
  for index, computation in reverse algebra.computations {
    if not needed[index] { continue }
    for operand in computation.operands { operand.mark(edit needed) }
  }

  var layout = Layout<N> { levels: axes.map(axis => Level<N> { axis }), slots: Map() }
  for index, computation in algebra.computations {
    if not needed[index] { continue }
    inputs = computation.operands.map(operand => layout.input_for(operand))
    operation = Operation { slot: layout.slot_count, action: computation.action, inputs }
    layout.levels[computation.axis].operations.push(operation)
    layout.slots[index] = layout.slot_count
    layout.slot_count += 1
  }

  output = layout.input_for(root)
  Plan { levels: layout.levels, slot_count: layout.slot_count, output }
}

fn Term.mark(self, edit needed: [Bool]) {
  match self {
    :constant(_) => {}
    :chain(chain) => for link in chain.links { link.mark(edit needed) }
    :computed(_, index) => needed[index] = true
  }
}

fn Layout.input_for(edit self, term: Term<N>) -> Input<N> {
  match term {
    :constant(number) => :constant(number)
    :computed(_, index) => :slot(@slots.get(index) else panic("operands are placed first"))
    :chain(chain) => {
      starts = chain.links.map(link => @input_for(link))
      first_slot = @slot_count
      @slot_count += starts.size
      @levels[chain.axis].recurrences.push(Recurrence {
        first_slot,
        operator: chain.operator,
        starts,
      })

      :slot(first_slot)
    }
  }
}

fn Term.whole(n: Int) -> Term<N> { :constant(N.from_int(n)) }
fn Term.is_whole(self, n: Int) -> Bool { self is :constant(number) and number == N.from_int(n) }

fn is_out_of_range<N: Arithmetic>(term: Term<N>) -> Bool {
  match term {
    :constant(number) => number.is_out_of_range()
    :chain(chain) => chain.links.any(link => not link.is_whole(0) and is_out_of_range(link))
    :computed(_, _) => false
  }
}

fn Term.of_links(axis: Size, operator: Operator, take links: List<Term<N>>) -> Term<N> {
  var kept = links
  while kept.size > 1 and kept[kept.size - 1].is_whole(operator.identity) { _ = kept.pop() }
  if kept.size == 1 { kept.remove(0) } else { :chain(Chain { axis, operator, links: kept }) }
}

fn Term.axis(self) -> Int {
  match self {
    :constant(_) => -1
    :chain(chain) => chain.axis
    :computed(axis, _) => axis
  }
}

fn Term.links(self, axis: Int, operator: Operator) -> List<Term<N>>? {
  if @axis() < axis { return [self] }
  if self is :chain(chain) and chain.operator == operator { chain.links } else { none }
}

fn Algebra.convert(edit self, formula: Formula<N>) -> Term<N> {
  match formula {
    :constant(number) => :constant(number)
    :variable(name) => {
      at = @axes.find_where(axis => axis.name == name) else panic("the grid has every variable")
      Term<N>.of_links(at, :add, [:constant(@axes[at].start), :constant(@axes[at].step)])
    }
    :sum(a, b) | :product(a, b) => {
      (left, right) = (@convert(a), @convert(b))
      @combine(if formula is :sum(_, _) { :add } else { :multiply }, left, right)
    }
    :difference(a, b) => {
      (left, right) = (@convert(a), @convert(b))
      negated = @combine(:multiply, Term<N>.whole(-1), right)
      @combine(:add, left, negated)
    }
    :quotient(a, b) => {
      (top, bottom, one) = (@convert(a), @convert(b), Term<N>.whole(1))
      if quotient_chain(top, bottom) is some(quotient) { return quotient }
      if quotient_chain(one, bottom) is some(inverse) {
        if is_out_of_range(inverse) { return @direct(:divide, [top, bottom], formula) }
        return @combine(:multiply, top, inverse)
      }

      if N.is_field and bottom.axis() < top.axis() {
        inverse = @direct(:divide, [one, bottom], Formula<N>.whole(1).over(b))
        return @combine(:multiply, top, inverse)
      }

      @direct(:divide, [top, bottom], formula)
    }
    :power(a, exponent) => {
      base = @convert(a)
      @power(base, exponent)
    }
    :exponential(base, a) => {
      exponent = @convert(a)
      exponential_chain(base, exponent) else @direct(:raise(base), [exponent], formula)
    }
    :raised(a, b, kind) => {
      (base, exponent) = (@convert(a), @convert(b))
      if kind == :fixed and base is :constant(number) {
        exponential_chain(number, exponent) else @direct(:raise(number), [exponent], formula)
      } else {
        @direct(:power, [base, exponent], formula)
      }
    }
    :call(function, arguments) => {
      operands = arguments.value.map(argument => @convert(argument))
      @direct(:call(function), operands, formula)
    }
    :named(index) => {
      if @named.get(index) is some(term) { return term }
      term = @convert(@definitions[index].formula)
      @named[index] = term
      term
    }
    :with_names(own, body) => {
      outer = (replace(edit @definitions, own.value), replace(edit @named, Map()))
      term = @convert(body)
      (@definitions, @named) = outer
      term
    }
  }
}

fn Algebra.combine(edit self, operator: Operator, a: Term<N>, b: Term<N>) -> Term<N> {
  if a is :constant(left) and b is :constant(right) {
    return :constant(if operator == :add { left.plus(right) } else { left.times(right) })
  }

  if operator == :multiply and (a.is_whole(0) or b.is_whole(0)) { return Term<N>.whole(0) }

  axis = Size(max(a.axis(), b.axis()))
  if a.links(axis, operator) is some(left) and b.links(axis, operator) is some(right) {
    (shorter, longer) = if left.size < right.size { (left, right) } else { (right, left) }
    var links = List<Term<N>>()
    for at, link in shorter { links.push(@combine(operator, link, longer[at])) }
    links.extend(longer[shorter.size..])
    if operator == :multiply and links.any(is_out_of_range<N>) { return @join(operator, a, b) }
    return Term<N>.of_links(axis, operator, links)
  }

  if operator == :multiply
      and a.links(axis, :add) is some(left)
      and b.links(axis, :add) is some(right) {
    return Term<N>.of_links(axis, :add, @polynomial_product(left, right))
  }

  (a_chain, a_rest) = @split(a, axis, operator)
  (b_chain, b_rest) = @split(b, axis, operator)
  chains = @combine(operator, a_chain, b_chain)
  if operator == :multiply and is_out_of_range(chains) { return @join(operator, a, b) }
  rest = @join(operator, a_rest, b_rest)
  @join(operator, chains, rest)
}

fn Algebra.split(self, term: Term<N>, axis: Size, operator: Operator) -> (Term<N>, Term<N>) {
  nothing = Term<N>.whole(operator.identity)
  if term.links(axis, operator) is not none { return (term, nothing) }
  if term is :computed(_, index) {
    computation = @computations[index]
    if computation.action == :join(operator) and computation.operands is [left, right] {
      if left.links(axis, operator) is not none { return (left, right) }
    }
  }

  (nothing, term)
}

fn Algebra.polynomial_product(edit self, a: [Term<N>], b: [Term<N>]) -> List<Term<N>> {
  var links = List.filled(a.size + b.size - 1, Term<N>.whole(0))
  var stepped = copy b, weights = List.filled(b.size, N.from_int(1))
  for j, link in a {
    if j > 0 {
      for k in 1..b.size {
        stepped[k - 1] = @combine(:add, stepped[k - 1], stepped[k])
        weights[k] = weights[k].plus(weights[k - 1])
      }
    }

    for k in 0..b.size {
      weighted = @combine(:multiply, :constant(weights[k]), link)
      product = @combine(:multiply, weighted, stepped[k])
      links[j + k] = @combine(:add, links[j + k], product)
    }
  }

  links
}

fn Algebra.power(edit self, base: Term<N>, exponent: Size) -> Term<N> {
  if exponent == 0 { return Term<N>.whole(1) }
  if exponent == 1 { return base }
  square = @combine(:multiply, base, base)
  even = @power(square, exponent / 2)
  if exponent % 2 == 0 { even } else { @combine(:multiply, even, base) }
}

fn quotient_chain<N: Arithmetic>(a: Term<N>, b: Term<N>) -> Term<N>? {
  if b.is_whole(1) { return a }
  if a is :constant(left) and b is :constant(right) { return :constant(try left.divided_by(right)) }

  axis = Size(max(a.axis(), b.axis()))
  var links = List<Term<N>>()
  if b.axis() < axis and a.links(axis, :add) is some(addends) {
    for addend in addends { links.push(try quotient_chain(addend, b)) }
    return Term<N>.of_links(axis, :add, links)
  }

  var top = try a.links(axis, :multiply), bottom = try b.links(axis, :multiply)
  size = max(top.size, bottom.size)
  top.grow_to(size, Term<N>.whole(1))
  bottom.grow_to(size, Term<N>.whole(1))
  for at in 0..size { links.push(try quotient_chain(top[at], bottom[at])) }
  if links.any(is_out_of_range<N>) { return none }
  Term<N>.of_links(axis, :multiply, links)
}

fn exponential_chain<N: Arithmetic>(base: N, exponent: Term<N>) -> Term<N>? {
  match exponent {
    :constant(number) => {
      power = try base.raised_to(number)
      if power.is_out_of_range() { none } else { :constant(power) }
    }
    :chain(chain) if chain.operator == :add => {
      var links = List<Term<N>>()
      for link in chain.links { links.push(try exponential_chain(base, link)) }
      Term<N>.of_links(chain.axis, :multiply, links)
    }
    :chain(_) | :computed(_, _) => none
  }
}

fn Algebra.direct(
  edit self,
  action: Direct<N>,
  take operands: List<Term<N>>,
  part: Formula<N>,
) -> Term<N> {
  known = operands.filter_map(operand => if operand is :constant(number) { number } else { none })
  if known.size == operands.size and action.apply(known) is some(number) {
    return :constant(number)
  }

  whole: Formula<N> = :with_names(Frozen.of(@definitions), Frozen.of(part))
  @compute(:direct(action, whole), operands)
}

fn Algebra.join(edit self, operator: Operator, a: Term<N>, b: Term<N>) -> Term<N> {
  if a.is_whole(operator.identity) { return b }
  if b.is_whole(operator.identity) { return a }
  @compute(:join(operator), [a, b])
}

fn Algebra.compute(edit self, take action: Action<N>, take operands: List<Term<N>>) -> Term<N> {
  var axis: Size = 0
  for operand in operands { axis = max(axis, operand.axis()) }
  @computations.push(Computation { axis, action, operands })
  :computed(axis, @computations.size - 1)
}
