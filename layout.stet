// The screens that are open, and where each one is.

part of navstack

// Names one opening of a destination. A navigator never gives the same id to two screens. Nothing
// ties an id to its navigator, so use it only with the one that it came from.
pub type ScreenId { number: Size }

pub ScreenId is Equal

// A destination that has been opened. The same destination can be open several times.
pub data Screen<D: Owned + Copy> { id: ScreenId, destination: D }

type Layout<D: Owned + Copy> {
  // A stack for each tab, from the bottom up.
  stacks: List<List<Screen<D>>> = [],
  selected_tab: Size = 0,
  // How many screens have ever been opened, which is also the next one's number.
  opened: Size = 0,
}

type Position { stack: Size, height: Size }

// The stack that the user is on.
fn Layout.front(self) -> Size { @selected_tab }

fn Layout.find(self, id: ScreenId) -> Position? {
  for stack, screens in @stacks {
    if screens.find_where(screen => screen.id == id) is some(height) {
      return Position { stack, height }
    }
  }

  none
}
