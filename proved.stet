// Laws about several calls, for big integers. This file is only here for its proofs.

import big { Integer }
import ./chain { Operator, integers, is_moved }

// Jumping along a chain leaves every link as stepping would.
pub fn jump_matches_steps(links: [Integer], operator: Operator, steps: Size) -> Bool {
  claim result

  var stepped = copy links, jumped = copy links
  for done in 0..steps {
    invariant is_moved(integers(links), integers(stepped), operator, done)

    prove every at in 0..links.size {
      chain.value_after(integers(stepped)[at..], operator, 1)
        == chain.value_after(integers(links)[at..], operator, done + 1)
    } by {
      chain.moves_add_up(integers(links), integers(stepped), operator, done, 1, at)
    }

    chain.step(edit stepped, operator)
  }

  chain.jump(edit jumped, operator, steps)
  prove every at in 0..links.size { jumped[at] == stepped[at] } by {
    prove integers(jumped)[at] == integers(stepped)[at]
    jumped[at].equals_by_value(stepped[at])
  }

  jumped == stepped
}
