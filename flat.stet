// Gathers a formula's named parts into one list, however many formulas it was combined from.

import ./arithmetic { Arithmetic }
import ./formula { Definition, Formula, Point }

// Neither the body nor a definition has a list of its own. Every definition is used, and two may
// have the same name.
pub data Flat<N: Arithmetic> { definitions: List<Definition<N>> = [], body: Formula<N> }

pub fn Flat.of(formula: Formula<N>) -> Flat<N> {
  claim is_kept_as(formula, [], result.body, result.definitions)

  if not has_names(formula) { return Flat { body: formula } }
  var gatherer = Gatherer<N> {}
  body = gatherer.moved(formula, [], proof_only([]))
  Flat { definitions: gatherer.gathered, body: body.value }
}

fn has_names<N: Arithmetic>(formula: Formula<N>) -> Bool {
  match formula {
    :constant(_) | :variable(_) => false
    :sum(a, b) | :difference(a, b) | :product(a, b) | :quotient(a, b) | :raised(a, b, _) =>
      has_names(b) or has_names(a)
    :power(a, _) | :exponential(_, a) => has_names(a)
    :call(_, arguments) => arguments.value.any(argument => has_names(argument))
    :named(_) | :with_names(_, _) => true
  }
}

// `places` says where each definition of the list that's being walked has been put so far.
type Gatherer<N: Arithmetic> { gathered: List<Definition<N>> = [], places: Map<Size, Size> = Map() }

// Returns the same formula, with its named parts among those gathered. `own` is the start of `all`.
// allow(may-not-terminate): each call is for an operand or an earlier definition.
fn Gatherer.moved(
  edit self,
  formula: Formula<N>,
  own: [Definition<N>],
  all: ProofOnly<List<Definition<N>>>,
) -> Frozen<Formula<N>> {
  spec is_covered = begins_with(all, own) and (old self).has_places_for(all)
  claim begins_with(@gathered, old @gathered)
  claim if is_covered { @has_places_for(all) }
  claim every later: List<Definition<N>> {
    if is_covered and begins_with(later, @gathered) {
      is_kept_as(formula, own, result.value, later)
    }
  }

  copied: Formula<N> = match formula {
    :constant(_) | :variable(_) => formula
    :sum(a, b) => :sum(@moved(a, own, all), @moved(b, own, all))
    :difference(a, b) => :difference(@moved(a, own, all), @moved(b, own, all))
    :product(a, b) => :product(@moved(a, own, all), @moved(b, own, all))
    :quotient(a, b) => :quotient(@moved(a, own, all), @moved(b, own, all))
    :power(a, exponent) => :power(@moved(a, own, all), exponent)
    :exponential(base, a) => :exponential(base, @moved(a, own, all))
    :raised(a, b, base) => :raised(@moved(a, own, all), @moved(b, own, all), base)
    :call(function, arguments) => :call(function, Frozen.of(arguments.value.map(argument => {
      invariant begins_with(@gathered, old @gathered) and if is_covered { @has_places_for(all) }

      @moved(argument, own, all).into_owned()
    })))
    :named(index) => :named(@place_of(index, own, all))
    :with_names(definitions, body) => {
      outer = replace(edit @places, Map())
      inner = @moved(body, definitions.value, proof_only(definitions.value))
      @places = outer
      return inner
    }
  }

  Frozen.of(copied)
}

fn Gatherer.place_of(
  edit self,
  index: Size,
  own: [Definition<N>],
  all: ProofOnly<List<Definition<N>>>,
) -> Size {
  spec is_covered = begins_with(all, own) and (old self).has_places_for(all)
  claim begins_with(@gathered, old @gathered)
  claim if is_covered { @has_places_for(all) and @places.get(index) == result }

  if @places.get(index) is some(place) { return place }
  formula = @moved(own[index].formula, own[..index], all).into_owned()
  @places[index] = @gathered.size
  @gathered.push(Definition { name: own[index].name, formula })
  @gathered.size - 1
}

// Returns the names of the variables that the formula uses.
pub fn Flat.variables(self) -> Set<Text> {
  claim every name: Text {
    if @body.uses_after(@definitions, name) { result.has(name) }
  }

  var found = Set<Text>()
  for done, definition in @definitions {
    invariant has_variables_of(found, @definitions[..done])

    note_names(definition.formula, :variables, edit found)
  }

  note_names(@body, :variables, edit found)
  found
}

type Wanted = variables | variables_and_functions

// Adds the names that are written in a formula, without following its named parts.
fn note_names<N: Arithmetic>(formula: Formula<N>, wanted: Wanted, edit found: Set<Text>) {
  claim every name in old found { found.has(name) }
  claim every earlier: List<Definition<N>>, name: Text {
    if has_variables_of(old found, earlier) and formula.uses_after(earlier, name) {
      found.has(name)
    }
  }

  match formula {
    :constant(_) | :named(_) => {}
    :variable(name) => _ = found.add(name)
    :sum(a, b) | :difference(a, b) | :product(a, b) | :quotient(a, b) | :raised(a, b, _) => {
      note_names(a, wanted, edit found)
      note_names(b, wanted, edit found)
    }
    :power(a, _) | :exponential(_, a) => note_names(a, wanted, edit found)
    :call(function, arguments) => {
      if wanted == :variables_and_functions { _ = found.add(function.name) }
      for argument in arguments.value { note_names(argument, wanted, edit found) }
    }
    :with_names(_, _) => panic("the formula is flat")
  }
}

// Returns a name for each definition that no variable, function or other definition has. It's the
// definition's own if that's free.
pub fn Flat.distinct_names(self) -> List<Text> {
  if @definitions.is_empty() { return [] }
  var taken = Set<Text>()
  note_names(@body, :variables_and_functions, edit taken)
  for definition in @definitions {
    note_names(definition.formula, :variables_and_functions, edit taken)
  }

  List.filled_by(@definitions.size, index => {
    var name = copy @definitions[index].name
    while not taken.add(name) { name.add("_{index + 1}") }
    name
  })
}

// What gathering keeps, for claims.

pub spec fn begins_with<N: Arithmetic>(all: [Definition<N>], first: [Definition<N>]) -> Bool {
  first.size <= all.size and identical(all[..first.size], first)
}

// Whether a formula that calls none of the user's functions has the variables and the values of
// another, when each has its own definitions.
pub spec fn is_kept_as<N: Arithmetic>(
  formula: Formula<N>,
  earlier: [Definition<N>],
  moved: Formula<N>,
  gathered: [Definition<N>],
) -> Bool {
  every point: Point {
    (names, values) = (point.names, point.values)
    if formula.is_arithmetic_after(earlier, names) {
      moved.is_arithmetic_after(gathered, names)
        and moved.value_after(gathered, names, values)
          == formula.value_after(earlier, names, values)
        and every name: Text {
          moved.uses_after(gathered, name) == formula.uses_after(earlier, name)
        }
    }
  }
}

spec fn Gatherer.has_places_for(self, all: [Definition<N>]) -> Bool {
  every index, place in @places {
    index < all.size
      and place < @gathered.size
      and is_kept_as(all[index].formula, all[..index], @gathered[place].formula, @gathered[..place])
  }
}

spec fn has_variables_of<N: Arithmetic>(found: Set<Text>, definitions: [Definition<N>]) -> Bool {
  every at, definition in definitions {
    every name: Text {
      if definition.formula.uses_after(definitions[..at], name) { found.has(name) }
    }
  }
}
