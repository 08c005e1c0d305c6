// The screens that are open, and where each one is.

part of navstack

// Names one opening of a destination. A navigator never gives the same id to two screens. Nothing
// ties an id to its navigator, so use it only with the one that it came from, or one restored from
// it.
pub type ScreenId { number: Size }

pub ScreenId is Equal, Json

// It's written as a plain number.
pub ScreenId is StandIn {
  is_lossless = true

  fn stand_in(self) -> Size { @number }
  fn from_stand_in(take number: Size) -> ScreenId? { ScreenId { number } }
}

// A destination that has been opened. The same destination can be open several times.
pub data Screen<D: Owned + Copy> {
  id: ScreenId,
  destination: D,
  // It has one if it was opened with `wants_result`.
  ticket: Ticket?,
}

type Layout<D: Owned + Copy> {
  // A stack for each tab, and then one for each flow. Each goes from the bottom up.
  stacks: List<List<Screen<D>>> = [],
  tab_count: Size = 0,
  selected_tab: Size = 0,
  // How many screens have ever been opened, which is also the next one's number.
  opened: Size = 0,
}

type Position { stack: Size, height: Size }

fn Layout.has_flow(self) -> Bool { @stacks.size > @tab_count }

// The stack that the user is on.
fn Layout.front(self) -> Size {
  if @has_flow() { @stacks.size - 1 } else { @selected_tab }
}

// Use this in place of `@stacks[stack]` where only a claim or a `proved require` shows that the
// stack exists. An importer's release has to prove every index, and may not use those, so a plain
// index there would get it refused. test/guards_need_no_claims.sh catches one. Claims can index
// freely.
fn Layout.stack(self, stack: Size) -> edit List<Screen<D>> {
  @stacks.get(stack) else panic("only a tab or an open flow is looked up")
}

fn Layout.find(self, matches: fn(Screen<D>) -> Bool) -> Position? {
  claim if result is some(at) {
    at.stack < @stacks.size
      and at.height < @stacks[at.stack].size
      and matches(@stacks[at.stack][at.height])
  }

  claim result?.stack == @stacks.find_where(screens => screens.any(matches))
  claim if result is some(at) { at.height == @stacks[at.stack].find_where(matches) }

  for stack, screens in @stacks {
    if screens.find_where(matches) is some(height) { return Position { stack, height } }
  }

  none
}

// Whether there's a screen to show, whichever tab is selected and whichever flows end.
spec fn Layout.is_whole(self) -> Bool {
  @selected_tab < @tab_count <= @stacks.size and every stack in @stacks { stack.size > 0 }
}

// Whether there's a stack for each root, with just that screen on it, which has no ticket. It
// recurses because the prover can't compare stored functions by their index in an `every`.
spec fn have_only_roots<D: Owned + Copy>(stacks: [List<Screen<D>>], roots: [D]) -> Bool {
  claim if result {
    stacks.size == roots.size and every stack in stacks { stack.size == 1 }
  }

  root = roots.last() else return stacks.is_empty()
  stack = stacks.last() else return false
  stack.size == 1
    and identical(stack[0].destination, root)
    and stack[0].ticket is none
    and have_only_roots(stacks[..stacks.size - 1], roots[..roots.size - 1])
}
