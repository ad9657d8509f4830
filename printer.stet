// Writes a formula as text that the reader can read back.

import ./arithmetic { Arithmetic }
import ./flat { Flat }
import ./formula { Formula }
import ./numeral { Numeral }

// Returns the formula's definitions, each ended by a semicolon, and then its body.
pub fn printed<N: Arithmetic>(formula: Formula<N>) -> Text {
  flat = Flat.of(formula)
  var printer = Printer { names: flat.distinct_names() }
  for index, definition in flat.definitions {
    printer.out.add("{printer.names[index]} = ")
    printer.write(definition.formula, :sum)
    printer.out.add("; ")
    printer.are_counts.push(printer.reads_as_count(definition.formula))
  }

  printer.write(flat.body, :sum)
  printer.out
}

// How tightly a formula's text holds together, from the loosest.
type Binding = sum | product | power | atom

fn binding_of<N: Arithmetic>(formula: Formula<N>) -> Binding {
  match formula {
    :constant(number) => binding_of_number("{number}")
    :sum(_, _) | :difference(_, _) => :sum
    :product(_, _) | :quotient(_, _) => :product
    :power(_, _) | :exponential(_, _) | :raised(_, _, _) => :power
    :variable(_) | :call(_, _) | :named(_) | :with_names(_, _) => :atom
  }
}

// A user's type may be shown in any way, such as 1+2i, so text of an unknown form binds loosest.
fn binding_of_number(text: Str) -> Binding {
  if text.bytes.all(byte => byte.is_digit() or byte == '.') { return :atom }
  if text.split('/').all(part => part.to_float() is not none) { :product } else { :sum }
}

// The text of a flat formula so far, the names that it gives to the definitions, and whether each
// of those that it has written reads as a count.
type Printer { names: List<Text>, are_counts: List<Bool> = [], out: Text = "" }

// Whether the formula's text only adds, subtracts, multiplies and negates whole numbers.
fn Printer.reads_as_count<N: Arithmetic>(self, formula: Formula<N>) -> Bool {
  match formula {
    :constant(number) => {
      text = "{number}"
      digits = text.trim_prefix("-")
      Numeral.at_start_of(digits) is some(numeral) and numeral.text == digits and numeral.is_whole()
    }
    :sum(a, b) | :difference(a, b) | :product(a, b) => @reads_as_count(b) and @reads_as_count(a)
    :named(index) => @are_counts[index]
    else => false
  }
}

// Adds the formula's text, in parentheses if it binds more loosely than its place needs.
// allow(may-not-terminate): each call is for an operand, so it's as deep as the formula.
fn Printer.write<N: Arithmetic>(edit self, formula: Formula<N>, needed: Binding) {
  is_wrapped = Int(binding_of(formula)) < Int(needed)
  if is_wrapped { @out.add("(") }
  match formula {
    :constant(number) => @out.add("{number}")
    :variable(name) => @out.add(name)
    :sum(a, b) | :difference(a, b) => {
      @write(a, :sum)
      @out.add(if formula is :sum(_, _) { " + " } else { " - " })
      @write(b, :product)
    }
    :product(a, b) | :quotient(a, b) => {
      @write(a, :product)
      @out.add(if formula is :product(_, _) { " * " } else { " / " })
      @write(b, :power)
    }
    :power(base, exponent) => {
      @write(base, :atom)
      @out.add("^{exponent}")
    }
    :exponential(base, exponent) => {
      @write(Formula<N>.constant(base), :atom)
      @out.add("^")
      @write(exponent, :atom)
    }
    :raised(base, exponent, _) => {
      @write(base, :atom)
      @out.add("^")

      // A count is multiplied out, which needn't give the number type's own power.
      if @reads_as_count(exponent) {
        @out.add("(")
        @write(exponent, :product)
        @out.add(" / 1)")
      } else {
        @write(exponent, :atom)
      }
    }
    :call(function, arguments) => {
      @out.add("{function.name}(")
      for index, argument in arguments.value {
        if index > 0 { @out.add(", ") }
        @write(argument, :sum)
      }

      @out.add(")")
    }
    :named(index) => @out.add(@names[index])
    :with_names(_, _) => panic("the formula is flat")
  }

  if is_wrapped { @out.add(")") }
}
