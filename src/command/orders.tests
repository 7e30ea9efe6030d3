test "any order is made again from its steps" (given: Instruction) {
  expect Instruction.in_steps(given.brigade, given.steps(), given.fallback) == given
}
