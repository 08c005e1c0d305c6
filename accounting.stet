// The terms in which the claims account for each screen and ticket. None of this is compiled.

part of navstack

// Something that a screen can be recognized by. Screens and tickets obey the same rules, so the
// claims state them once, for any mark. `exactly` is a screen's id, destination and ticket
// together, and `id_and_ticket` is as much of that as an update leaves alone.
type Mark<D: Owned + Copy> =
  | screen(ScreenId)
  | ticket(Ticket)
  | id_and_ticket(ScreenId, Ticket?)
  | exactly(Screen<D>)

spec fn Mark.number(self) -> Int {
  match self {
    :screen(id) | :id_and_ticket(id, _) => id.number
    :ticket(ticket) => ticket.number
    :exactly(screen) => screen.id.number
  }
}

spec fn Screen.has(self, mark: Mark<D>) -> Bool {
  match mark {
    :screen(id) => @id == id
    :ticket(ticket) => @ticket == ticket
    :id_and_ticket(id, ticket) => @id == id and @ticket == ticket
    :exactly(screen) => identical(self, screen)
  }
}

// How many of these screens have the mark.
spec fn tally<D: Owned + Copy>(screens: [Screen<D>], mark: Mark<D>) -> Int {
  screens.count(screen => screen.has(mark))
}

// How many open screens have the mark.
spec fn Layout.tally(self, mark: Mark<D>) -> Int {
  claim result >= 0

  @stacks.sum(stack => tally(stack, mark))
}

// How many times a ticket is settled.
spec fn times_settled<R: Owned + Copy>(settled: [Settlement<R>], ticket: Ticket) -> Int {
  settled.count(settlement => settlement.ticket == ticket)
}

// Whether these lists explain the whole difference between two layouts.
spec fn accounts_for<D: Owned + Copy, R: Owned + Copy>(
  before: Layout<D>,
  after: Layout<D>,
  entered: [Screen<D>],
  left: [Screen<D>],
  settled: [Settlement<R>],
) -> Bool {
  before.opened <= after.opened
    // Nothing appears without entering, or disappears without leaving.
    and (every mark: Mark<D> {
      after.tally(mark) == before.tally(mark) + tally(entered, mark) - tally(left, mark)
    })
    // What doesn't leave stays where it was.
    and stays_in_place(before, after, left)
    // What enters is new.
    and (every mark: Mark<D> {
      tally(entered, mark) <= if before.opened <= mark.number() < after.opened { 1 } else { 0 }
    })
    // A ticket is settled exactly when its screen leaves, and in the same order.
    and (every ticket: Ticket {
      times_settled(settled, ticket) == tally(left, :ticket(ticket))
    })
    and settled.map(settlement => settlement.ticket) == left.filter_map(screen => screen.ticket)
}

// Whether each screen that was open has either left, or is unchanged and at the same height in the
// same tab or flow.
spec fn stays_in_place<D: Owned + Copy>(
  before: Layout<D>,
  after: Layout<D>,
  left: [Screen<D>],
) -> Bool {
  every stack, screens in before.stacks {
    every height, screen in screens {
      tally(left, :exactly(screen)) > 0
        or (after.has_at(stack, height, screen) and after.tab_count == before.tab_count)
    }
  }
}

spec fn Layout.has_at(self, stack: Int, height: Int, screen: Screen<D>) -> Bool {
  0 <= stack < @stacks.size
    and 0 <= height < @stacks[stack].size
    and identical(@stacks[stack][height], screen)
}

// The tickets that were settled with a result, and their results.
spec fn results_in<R: Owned + Copy>(settled: [Settlement<R>]) -> [(Ticket, R)] {
  settled.filter_map(settlement => if settlement.outcome is :returned(value) {
    (settlement.ticket, value)
  } else {
    none
  })
}

// What a plan really opens, going by the tickets and guards that it gives out.
spec fn Plan.openings(self) -> [Opening<D>] { @entered.map(screen => screen.opening(@new_guards)) }

// If this were written in the closure above, `map` couldn't be proved for a stored function.
spec fn Screen.opening(self, guards: [ScreenId]) -> Opening<D> {
  Opening {
    destination: @destination,
    wants_result: @ticket is not none,
    is_guarded: guards.has(@id),
  }
}
