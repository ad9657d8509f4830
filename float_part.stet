// The chains of floats whose errors are watched, and how one is restarted from its formula.

import ./arithmetic { Arithmetic }
import ./chain { Operator }
import ./conversion { Scope, convert, convert_named }
import ./formula { Definitions }
import ./grid { Axis }
import ./plan { Level }
import ./term { Algebra, Source }

// A chain of floats whose value goes to an operation, or is the formula's. Any other chain only
// gives a link its start.
pub data Part<N: Arithmetic> {
  source: Source<N>,
  // The named parts that its source may use.
  definitions: Definitions<N>,
  axis: Size,
  operator: Operator,
  first_slot: Size,
  end_slot: Size,
  // Whether any of its links starts from an outer level.
  is_nested: Bool,
  // If it's a polynomial that a base is raised to by direct evaluation, this is the base.
  base: N? = none,
  // How many radians an angle moves when the part, or that power, moves by 1.
  leverage: F64 = 0.0,
}

// Returns the named sums and products that the source is gathered from, with the earliest first.
// They can lead far deeper than the formula does, so a walk over the source has to visit them in
// this order beforehand. Then it finds each one's operands already known, and stays shallow.
pub fn Part.merges(self) -> List<Size> {
  :named(last) = @source.value else return []
  var found: List<Size> = [last], seen = Set<Size>(), done = 0
  while done < found.size {
    if @definitions.value[found[done]].formula is :sum(a, b) | :product(a, b) {
      if a.value is :named(index) and seen.add(index) { found.push(index) }
      if b.value is :named(index) and seen.add(index) { found.push(index) }
    }

    done += 1
  }

  found.sort()
  found
}

// Converts a part again, with its chain starting at this position and the other variables as
// constants. Returns a link for each of its slots, or none if it's no longer such a chain.
pub fn Part.links_at(self, levels: [Level<N>], position: [Size]) -> List<N>? {
  axes = List.filled_by(levels.size, at => {
    axis = levels[at].axis
    step = if at == @axis { axis.step } else { N.from_int(0) }
    Axis { name: axis.name, start: axis.at(position[at]), step }
  })

  var algebra = Algebra<N>.new(), scope = Scope { definitions: @definitions }

  // The chain keeps its slots and its bound, so this needn't be found out, which can take a long
  // walk.
  algebra.has_lost_an_axis = true
  converted = {
    for index in @merges() { _ = convert_named(index, axes, edit scope, edit algebra) }
    convert(@source, axes, edit scope, edit algebra, proof_only(@definitions.value.size))
  } catch _ {
    panic("each variable has an axis")
  }

  var links = List<N>()
  links.reserve_exact(@end_slot - @first_slot)
  if not converted.list_numbers(@axis, @operator, edit links) { return none }
  if links.size > @end_slot - @first_slot { return none }
  links.grow_to(@end_slot - @first_slot, N.from_int(@operator.identity))
  links
}
