// How a screen's result gets back to whoever opened it.

part of navstack

// Stands for the result of one screen, and is settled when that screen is removed. Use it only with
// the navigator that it came from, or one restored from it.
pub type Ticket { number: Size }

pub Ticket is Equal, Json

// It's written as a plain number.
pub Ticket is StandIn {
  is_lossless = true

  fn stand_in(self) -> Size { @number }
  fn from_stand_in(take number: Size) -> Ticket? { Ticket { number } }
}

pub type Outcome<R: Owned + Copy> = returned(R) | canceled

pub data Settlement<R: Owned + Copy> { ticket: Ticket, outcome: Outcome<R> }
