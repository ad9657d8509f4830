// Gathers a formula's named parts into one list, however many formulas it was combined from.

import ./arithmetic { Arithmetic }
import ./formula { Definition, Formula }

// Neither the body nor a definition has a list of its own. Every definition is used, and two may
// have the same name.
pub data Flat<N: Arithmetic> { definitions: List<Definition<N>> = [], body: Formula<N> }

pub fn Flat.of(formula: Formula<N>) -> Flat<N> {
  if not has_names(formula) { return Flat { body: formula } }
  var gatherer = Gatherer<N> {}
  body = gatherer.moved(formula, [])
  Flat { definitions: gatherer.gathered, body: body.value }
}

fn has_names<N: Arithmetic>(formula: Formula<N>) -> Bool {
  match formula {
    :constant(_) | :variable(_) => false
    :sum(a, b) | :difference(a, b) | :product(a, b) | :quotient(a, b) | :raised(a, b, _) =>
      has_names(b) or has_names(a)
    :power(a, _) | :exponential(_, a) => has_names(a)
    :call(_, arguments) => arguments.value.any(argument => has_names(argument))
    :named(_) | :with_names(_, _) => true
  }
}

// `places` says where each definition of the list that's being walked has been put so far.
type Gatherer<N: Arithmetic> { gathered: List<Definition<N>> = [], places: Map<Size, Size> = Map() }

// Returns the same formula, with its named parts among those gathered.
// allow(may-not-terminate): each call is for an operand or an earlier definition.
fn Gatherer.moved(edit self, formula: Formula<N>, own: [Definition<N>]) -> Frozen<Formula<N>> {
  copied: Formula<N> = match formula {
    :constant(_) | :variable(_) => formula
    :sum(a, b) => :sum(@moved(a, own), @moved(b, own))
    :difference(a, b) => :difference(@moved(a, own), @moved(b, own))
    :product(a, b) => :product(@moved(a, own), @moved(b, own))
    :quotient(a, b) => :quotient(@moved(a, own), @moved(b, own))
    :power(a, exponent) => :power(@moved(a, own), exponent)
    :exponential(base, a) => :exponential(base, @moved(a, own))
    :raised(a, b, base) => :raised(@moved(a, own), @moved(b, own), base)
    :call(function, arguments) => :call(
      function,
      Frozen.of(arguments.value.map(argument => @moved(argument, own).into_owned())),
    )
    :named(index) => :named(@place_of(index, own))
    :with_names(definitions, body) => {
      outer = replace(edit @places, Map())
      inner = @moved(body, definitions.value)
      @places = outer
      return inner
    }
  }

  Frozen.of(copied)
}

fn Gatherer.place_of(edit self, index: Size, own: [Definition<N>]) -> Size {
  if @places.get(index) is some(place) { return place }
  formula = @moved(own[index].formula, own[..index]).into_owned()
  @places[index] = @gathered.size
  @gathered.push(Definition { name: own[index].name, formula })
  @gathered.size - 1
}

// Returns the names of the variables that the formula uses.
pub fn Flat.variables(self) -> Set<Text> {
  var found = Set<Text>()
  note_variables(@body, edit found)
  for definition in @definitions { note_variables(definition.formula, edit found) }
  found
}

fn note_variables<N: Arithmetic>(formula: Formula<N>, edit found: Set<Text>) {
  match formula {
    :constant(_) | :named(_) => {}
    :variable(name) => _ = found.add(name)
    :sum(a, b) | :difference(a, b) | :product(a, b) | :quotient(a, b) | :raised(a, b, _) => {
      note_variables(a, edit found)
      note_variables(b, edit found)
    }
    :power(a, _) | :exponential(_, a) => note_variables(a, edit found)
    :call(_, arguments) => for argument in arguments.value { note_variables(argument, edit found) }
    :with_names(_, _) => panic("the formula is flat")
  }
}

// Returns a name for each definition that no variable, function or other definition has. It's the
// definition's own if that's free.
pub fn Flat.distinct_names(self) -> List<Text> {
  if @definitions.is_empty() { return [] }
  var taken = Set<Text>()
  note_names(@body, edit taken)
  for definition in @definitions { note_names(definition.formula, edit taken) }

  List.filled_by(@definitions.size, index => {
    var name = copy @definitions[index].name
    while not taken.add(name) { name.add("_{index + 1}") }
    name
  })
}

// Adds the names of the formula's variables and functions.
fn note_names<N: Arithmetic>(formula: Formula<N>, edit names: Set<Text>) {
  match formula {
    :constant(_) | :named(_) => {}
    :variable(name) => _ = names.add(name)
    :sum(a, b) | :difference(a, b) | :product(a, b) | :quotient(a, b) | :raised(a, b, _) => {
      note_names(a, edit names)
      note_names(b, edit names)
    }
    :power(a, _) | :exponential(_, a) => note_names(a, edit names)
    :call(function, arguments) => {
      _ = names.add(function.name)
      for argument in arguments.value { note_names(argument, edit names) }
    }
    :with_names(_, _) => panic("the formula is flat")
  }
}
