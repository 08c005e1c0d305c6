// A lemma about what a list of steps means, in the terms of meaning.stet.

part of navstack

// Once a step is impossible, no later step changes the problem.
proof fn first_problem_stands<D: Owned + Copy, R: Owned + Copy>(
  start: Course<D>,
  steps: [Step<D, R>],
  count: Int,
) {
  require 0 <= count <= steps.size

  claim if after_steps(start, steps[..count]) fails problem {
    after_steps(start, steps) fails problem
  }

  if count < steps.size { first_problem_stands(start, steps, count + 1) }
}
