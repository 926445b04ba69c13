// An exchange's handovers, in a form that's the same whoever is named first. Noes are saved under
// it, so the ring of an exchange must never change.
import ./names { Name }
import ./roster { Duty }

// A swap's duties in turn, from the nurse whose name comes first. A gift has the giver's duty and
// then the taker's. With only two, the second is repeated.
pub data Ring { first: Duty, second: Duty, third: Duty }

pub Ring is Ordered

// The exchanges that have been told no for one revision.
pub type Noes = Set<Ring>

pub fn of_gift(given: Duty, taker: Name) -> Ring {
  taken = Duty { nurse: taker, shift: given.shift }
  Ring { first: given, second: taken, third: taken }
}

pub fn of_two(a: Duty, b: Duty) -> Ring {
  if a.nurse < b.nurse {
    Ring { first: a, second: b, third: b }
  } else {
    Ring { first: b, second: a, third: a }
  }
}

pub fn of_three(a: Duty, b: Duty, c: Duty) -> Ring {
  if a.nurse < b.nurse and a.nurse < c.nurse {
    Ring { first: a, second: b, third: c }
  } else if b.nurse < c.nurse {
    Ring { first: b, second: c, third: a }
  } else {
    Ring { first: c, second: a, third: b }
  }
}
