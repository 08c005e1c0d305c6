// Lemmas about counting screens, in the terms of accounting.stet.

part of navstack

// A screen at any place counts toward the layout's tally.
proof fn is_counted(layout: Layout<Text>, stack: Int, height: Int, mark: Mark<Text>) {
  claim if 0 <= stack < layout.stacks.size
      and 0 <= height < layout.stacks[stack].size
      and layout.stacks[stack][height].has(mark) {
    layout.tally(mark) > 0
  }
}

// If an id is in a list just once, any two screens there that have it are the same.
proof fn same_screen(screens: [Screen<Text>], one: Screen<Text>, other: Screen<Text>) {
  require tally(screens, :screen(one.id)) == 1, tally(screens, :exactly(one)) > 0
  require screens.has(other), other.id == one.id
  claim other == one
}

// Counting in each stack is the same as counting in all of their screens together.
proof fn tally_of_stacks<D: Owned + Copy>(stacks: [List<Screen<D>>], mark: Mark<D>) {
  claim stacks.sum(stack => tally(stack, mark)) == tally(stacks.flat_map(stack => stack), mark)

  if stacks.size > 0 { tally_of_stacks(stacks[..stacks.size - 1], mark) }
}
