// Checks that the stack holds a formula at the reader's limits in a user's type of 128 bytes, which
// is the largest that's promised.

import recurrences { Arithmetic, Axis, Formula, Stepper, Vocabulary }
import ../../tests/texts { chained }
import ../checks { Wrong, start_of }

// Sixteen words, which wrap, and are added and multiplied side by side.
data Wide { words: [u64; 16] }

Wide is Shown {
  fn text(self) -> Text { "{@words}" }
}

Wide is Arithmetic {
  fn from_int(n: Int) -> Wide { Wide { words: [u64.wrap(n); 16] } }

  fn plus(self, other: Wide) -> Wide {
    var words = @words
    for at, word in other.words { words[at] = words[at] +% word }
    Wide { words }
  }

  fn times(self, other: Wide) -> Wide {
    var words = @words
    for at, word in other.words { words[at] = words[at] *% word }
    Wide { words }
  }
}

fn first(arguments: [Wide]) -> Wide? { arguments[0] }

fn main() {
  var vocabulary = Vocabulary<Wide>()
  vocabulary.add_function("f", 1, first)
  texts: List<(Text, Int)> = [
    ("x" + "+1".repeat(100_000), 100_002),
    ("a = x; f(a)" + "+a".repeat(99_994), 199_990),
    ("f(".repeat(10_000) + "x" + ")".repeat(10_000), 2),
    ("1+(".repeat(10_000) + "x" + "+1".repeat(90_000) + ")".repeat(10_000), 100_002),
    (chained("x", "?", 33_332), 2),
    (chained("x", "? + x", 24_999), 50_000),
    (chained("x", "f(?)", 16_666), 2),
  ]

  axis = Axis { name: "x", start: Wide.from_int(0), step: Wide.from_int(1) }
  for (text, value) in texts {
    var stepper = Stepper(Formula.read(text, vocabulary), [axis])
    stepper.jump_to([1])
    stepper.step()
    if stepper.value() != Wide.from_int(value) { fail Wrong { work: start_of(text) } }
  }
}
