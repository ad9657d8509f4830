import big { Integer }

fn links_of(numbers: [Int]) -> List<Integer> { numbers.map(Integer.from_int) }

fn first_values(start: [Int], operator: Operator) -> List<Integer> {
  var links = links_of(start), values = List<Integer>()
  for _ in 0..5 {
    values.push(links[0])
    step(edit links, operator)
  }

  values
}

test "chains step through the cubes, and through 2 to the power of the squares" {
  expect first_values([0, 1, 6, 6], :add) == links_of([0, 1, 8, 27, 64])
  expect first_values([1, 2, 4], :multiply) == links_of([1, 2, 16, 512, 65536])
}

fn expect_jump_matches_steps(start: [Int], operator: Operator, steps: Size) {
  var stepped = links_of(start), jumped = links_of(start)
  for _ in 0..steps { step(edit stepped, operator) }
  jump(edit jumped, operator, steps)
  expect jumped == stepped
}

test "a chain of sums jumps to where it would step" (start: List<Int>, steps: u8) {
  expect_jump_matches_steps(start, :add, steps)
}

test "a chain of products jumps to where it would step" (start: [i8; 4]) {
  expect_jump_matches_steps(start[..each(0..=4)].map(Int), :multiply, each(0, 1, 2, 3, 11))
}

test "a jump can be far longer than anyone could step" {
  var cubes = links_of([0, 1, 6, 6])
  jump(edit cubes, :add, 1 << 50)
  expect cubes[0] == Integer.from_int(2).pow(150)
}

test "a jump to the top of a bell curve doesn't overflow on the way" {
  // This is e^(-x^2), from -20 in steps of 0.01. Its second link to the power 2000 is about e^800.
  var links = [F64(-400).exp(), F64(0.3999).exp(), F64(-0.0002).exp()]
  jump(edit links, :multiply, 2000)
  expect links[0].is_near(1.0, 1e-9)
}
