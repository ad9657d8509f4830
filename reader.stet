// Reads a formula from text, by recursive descent.

import ./arithmetic { Arithmetic }
import ./formula { Definition, Formula }
import ./numeral { Numeral, max_digits }
import ./piece { Count, Piece, Sign }
import ./vocabulary { Vocabulary }

// The text's first fault. Its place is in bytes from 0, and its reason can be shown to the author.
pub data BadText { at: Size, reason: Text }

BadText is Shown {
  fn text(self) -> Text { "at byte {@at}: {@reason}" }
}

// The reader recurses for each nesting, and all that walks a formula recurses for each level.
const max_nesting = 10_000
const max_levels = 100_000

// Without this, a short text of many numbers such as 1e99999 could fill the memory.
const max_total_digits = 10_000_000

const blanks = ascii_set(" \t\r\n")
const name_bytes = ascii_set_where(byte => byte is 'a'..='z' | 'A'..='Z' | '0'..='9' | '_')

pub fn read_formula<N: Arithmetic>(text: Str, vocabulary: Vocabulary<N>) -> Formula<N>
    fails BadText {
  var reader = Reader<N> { text, vocabulary }
  formula = reader.whole_text()
  if reader.fault is some(fault) { fail fault }
  formula
}

type Reader<N: Arithmetic> {
  text: Str,
  vocabulary: read Vocabulary<N>,
  at: Size = 0,
  // The earliest fault so far. Reading goes on where it can, since a fault that starts earlier may
  // only show later.
  fault: BadText? = none,
  definitions: List<Definition<N>> = [],
  // What each name that has been defined stands for.
  uses: Map<Text, Piece<N>> = Map(),
  variables: Set<Text> = Set(),
  // The name whose definition is being read, and its place.
  defining: (Text, Size)? = none,
  nesting: Size = 0,
  total_digits: Int = 0,
}

fn Reader.whole_text(edit self) -> Formula<N> {
  while @eat_definition() {}
  body = @sum()
  if @peek() is not none {
    fail @refusal("expected an operator or the end of the formula")
  }

  body.formula.within(Frozen.of(replace(edit @definitions, [])))
}

// Returns false, and reads nothing, if a definition doesn't come next.
fn Reader.eat_definition(edit self) -> Bool {
  start = @next_place()
  name = @eat_name() else return false
  if not @eat('=') {
    @at = start
    return false
  }

  if @vocabulary.meaning_of(name) is not none { @note(start, "{name} already has a meaning") }
  if @uses.has(name) { @note(start, "{name} is already defined") }
  if @variables.has(name) { @note(start, "{name} is already used as a variable") }

  @defining = (name, start)
  piece = @sum()
  if not @eat(';') { fail @refusal("expected an operator or a semicolon") }
  @defining = none
  @uses[name] = piece.named(@definitions.size)
  @definitions.push(Definition { name, formula: piece.formula })
  true
}

fn Reader.sum(edit self) -> Piece<N> {
  var total = @product()
  while @eat_either('+', :plus, '-', :minus) is some(sign) {
    total = total.joined(sign, @product())
    @check_levels(total)
  }

  total
}

fn Reader.product(edit self) -> Piece<N> {
  var total = @factor()
  @check_levels(total)
  while @eat_either('*', :times, '/', :over) is some(sign) {
    total = total.joined(sign, @factor())
    @check_levels(total)
  }

  total
}

// allow(may-not-terminate): every recursion comes through here, and `nesting` has a limit.
fn Reader.factor(edit self) -> Piece<N> fails BadText {
  if @nesting > max_nesting {
    fail @refusal("this is nested more than {max_nesting.with_commas()} deep")
  }

  @nesting += 1
  piece = if @eat('-') { @factor().negated() } else { @power() }
  @nesting -= 1
  piece
}

fn Reader.power(edit self) -> Piece<N> {
  base = @atom()
  if not @eat('^') { return base }
  start = @next_place()
  exponent = @factor()
  @raised(base, exponent, start)
}

fn Reader.raised(edit self, take base: Piece<N>, take exponent: Piece<N>, start: Size) -> Piece<N> {
  base.raised_to(exponent) else @misfit(start, "this exponent is too large")
}

fn Reader.atom(edit self) -> Piece<N> {
  if @eat('(') {
    inner = @sum()
    if not @eat(')') {
      fail @refusal("expected an operator or a closing parenthesis")
    }

    return inner
  }

  start = @next_place()
  if Numeral.at_start_of(@text[start..]) is some(numeral) {
    @at += numeral.text.size
    return @number(numeral, start)
  }

  name = @eat_name() else fail @refusal("expected a number, a name or an opening parenthesis")
  if @eat('(') { @call(name, start) } else { @value_of(name, start) }
}

fn Reader.value_of(edit self, name: Str, start: Size) -> Piece<N> {
  if @uses.get(name) is some(use) { return use }
  match @vocabulary.meaning_of(name) {
    none => @variable(name)
    some(:constant(number)) => Piece { formula: :constant(number) }
    some(_) => @misfit(start, "{name} is a function, so it needs parentheses after it")
  }
}

fn Reader.variable(edit self, name: Str) -> Piece<N> {
  if @defining is some((defined, start)) and defined == name {
    @note(start, "{name} is used in its own definition")
  }

  _ = @variables.add(name)
  Piece { formula: :variable(name), has_variables: true }
}

// Reads a call from after its opening parenthesis.
fn Reader.call(edit self, name: Str, start: Size) -> Piece<N> {
  wanted = @vocabulary.meaning_of(name)?.arguments()
  misuse = if wanted is some(count) {
    "{name} takes {count.with_noun("argument", "arguments")}"
  } else {
    "{name} isn't a function"
  }

  if wanted is none { @note(start, misuse) }
  first = @next_place()
  var arguments = List<Piece<N>>()
  while not @eat(')') {
    if not (arguments.is_empty() or @eat(',')) {
      fail @refusal("expected an operator, a comma or a closing parenthesis")
    }

    // It's noted now, since the text may not be readable as far as the call's end.
    has_more = not arguments.is_empty() or @peek() is not none
    if has_more and arguments.size == wanted { @note(start, misuse) }
    arguments.push(@sum())
  }

  match @vocabulary.meaning_of(name) {
    some(:function(function, count)) if count == arguments.size =>
      Piece.call_of(function, arguments)
    some(:exponential(base)) if arguments is [exponent] =>
      @raised(Piece { formula: :constant(base) }, exponent, first)
    else => @misfit(start, misuse)
  }
}

fn Reader.number(edit self, numeral: Numeral, start: Size) -> Piece<N> {
  if not N.is_float {
    if numeral.full_size() > max_digits {
      return @misfit(start, "this number has more than {max_digits.with_commas()} digits in full")
    }

    @total_digits += numeral.full_size()
    if @total_digits > max_total_digits {
      return @misfit(
        start,
        "the numbers have more than {max_total_digits.with_commas()} digits in all",
      )
    }
  }

  value = numeral.value<N>()
    else return @misfit(start, "this number doesn't fit the kind of numbers in use")
  Piece {
    formula: :constant(value),
    count: if numeral.is_whole() { Count.of(numeral.to_int()) } else { none },
  }
}

fn Reader.check_levels(edit self, piece: Piece<N>) {
  if piece.levels > max_levels {
    fail @refusal("the formula is more than {max_levels.with_commas()} operations deep")
  }
}

// Skips any spaces, and returns where the next thing starts.
fn Reader.next_place(edit self) -> Size {
  @at = @text.skip(@at, blanks)
  @at
}

fn Reader.peek(edit self) -> u8? {
  at = @next_place()
  @text.get(at)
}

fn Reader.eat(edit self, symbol: u8) -> Bool {
  is_next = @peek() == symbol
  if is_next { @at += 1 }
  is_next
}

fn Reader.eat_either(edit self, first: u8, a: Sign, second: u8, b: Sign) -> Sign? {
  if @eat(first) { a } else if @eat(second) { b } else { none }
}

fn Reader.eat_name(edit self) -> Text? {
  start = @next_place()
  if @text.get(start) is not 'a'..='z' | 'A'..='Z' | '_' { return none }
  @at = @text.skip(start, name_bytes)
  @text[start..@at]
}

// Keeps a fault if it starts before any other.
fn Reader.note(edit self, at: Size, reason: Str) {
  if not (@fault is some(earlier) and earlier.at <= at) { @fault = BadText { at, reason } }
}

// Notes a fault, and returns a stand-in for the faulty piece, so that reading can go on.
fn Reader.misfit(edit self, at: Size, reason: Str) -> Piece<N> {
  @note(at, reason)
  Piece { formula: Formula<N>.whole(0) }
}

// Returns what to fail with, when the text can't be read past this place.
fn Reader.refusal(edit self, reason: Str) -> BadText {
  @fault else BadText { at: @next_place(), reason }
}
