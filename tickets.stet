// How a screen's result gets back to whoever opened it.

part of navstack

// Stands for the result of one screen, and is settled when that screen is removed. Use it only with
// the navigator that it came from.
pub type Ticket { number: Size }

pub Ticket is Equal

pub type Outcome<R: Owned + Copy> = returned(R) | canceled

pub data Settlement<R: Owned + Copy> { ticket: Ticket, outcome: Outcome<R> }
