// The terms in which the claims account for each screen and ticket. None of this is compiled.

part of navstack

// Something that a screen can be recognized by. Screens and tickets obey the same rules, so the
// claims state them once, for any mark.
type Mark = screen(ScreenId) | ticket(Ticket)

spec fn Mark.number(self) -> Int {
  match self {
    :screen(id) => id.number
    :ticket(ticket) => ticket.number
  }
}

spec fn Screen.has(self, mark: Mark) -> Bool {
  match mark {
    :screen(id) => @id == id
    :ticket(ticket) => @ticket == ticket
  }
}

// How many of these screens have the mark.
spec fn tally<D: Owned + Copy>(screens: [Screen<D>], mark: Mark) -> Int {
  screens.count(screen => screen.has(mark))
}

// How many open screens have the mark.
spec fn Layout.tally(self, mark: Mark) -> Int {
  claim result >= 0

  @stacks.sum(stack => tally(stack, mark))
}

// How many times a ticket is settled.
spec fn times_settled<R: Owned + Copy>(settled: [Settlement<R>], ticket: Ticket) -> Int {
  settled.count(settlement => settlement.ticket == ticket)
}

// Whether these lists explain the whole difference between two layouts.
spec fn accounts_for<D: Owned + Copy, R: Owned + Copy>(
  before: Layout<D>,
  after: Layout<D>,
  entered: [Screen<D>],
  left: [Screen<D>],
  settled: [Settlement<R>],
) -> Bool {
  before.opened <= after.opened
    // Nothing appears without entering, or disappears without leaving.
    and (every mark: Mark {
      after.tally(mark) == before.tally(mark) + tally(entered, mark) - tally(left, mark)
    })
    // What enters is new.
    and (every mark: Mark {
      tally(entered, mark) <= if before.opened <= mark.number() < after.opened { 1 } else { 0 }
    })
    // A ticket is settled exactly when its screen leaves.
    and (every ticket: Ticket {
      times_settled(settled, ticket) == tally(left, :ticket(ticket))
    })
}

// The tickets that were settled with a result, and their results.
spec fn results_in<R: Owned + Copy>(settled: [Settlement<R>]) -> [(Ticket, R)] {
  settled.filter_map(settlement => if settlement.outcome is :returned(value) {
    (settlement.ticket, value)
  } else {
    none
  })
}

// The tickets that these steps finish, and the results that they give.
spec fn results_given<D: Owned + Copy, R: Owned + Copy>(steps: [Step<D, R>]) -> [(Ticket, R)] {
  steps.filter_map(step => if step is :finish(ticket, value) { (ticket, value) } else { none })
}
