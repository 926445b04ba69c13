import random
import ./cover { Shortage }
import ./fixtures { exchange_of, ward, ward_with }
import ./model

fn obstacles(text: Str, roster: Roster, now: Moment = Moment.epoch()) -> List<Obstacle> {
  match review(roster, exchange_of(text), now) {
    :allowed(_) => []
    :refused(found) => found
  }
}

test "a swap changes both of its shifts, and nothing else" {
  expected = ward_with([("mon-early", ["cat", "dev"]), ("thu-early", ["bob", "ann", "eve"])])
  expect review(ward(), exchange_of("ann mon-early cat thu-early"), Moment.epoch())
    == :allowed(expected)
}

test "in a three-way exchange, each nurse hands their shift to the next" {
  expected = ward_with([
    ("mon-early", ["cat", "dev"]),
    ("tue-late", ["bob", "dev", "ann"]),
    ("thu-early", ["bob", "gus", "eve"]),
  ])
  expect review(ward(), exchange_of("ann mon-early cat thu-early gus tue-late"), Moment.epoch())
    == :allowed(expected)
}

test "every affected nurse and shift is checked" {
  expect obstacles("gus tue-late cat wed-early", ward())
    == [:skills("wed-early", Shortage { roles: ["charge", "iv"], nurses: ["fay"] })]
  expect obstacles("eve thu-early fay sun-night", ward())
    == [:rest(Duty { nurse: "eve", shift: "sun-night" }, :too_many_nights(2))]
  expect obstacles("dev tue-late fay sun-night", ward())
    == [:rest(Duty { nurse: "fay", shift: "tue-late" }, :short_rest("wed-early", 9h, 11))]
}

test "the shift that a nurse gives up doesn't count against their rest" {
  expect obstacles("bob tue-late cat wed-early", ward()) == []
  expect obstacles("eve fri-night fay sun-night", ward()) == []
}

test "a nurse can give only their own shift, and to someone who isn't on it" {
  expect obstacles("zed mon-early bob xmas", ward())
    == [:unknown_nurse("zed"), :unknown_shift("xmas")]
  expect obstacles("ann wed-early bob tue-late", ward())
    == [:not_working(Duty { nurse: "ann", shift: "wed-early" })]
  expect obstacles("ann mon-early dev tue-late", ward())
    == [:already_working(Duty { nurse: "dev", shift: "mon-early" })]
}

test "a shift can be swapped until the moment that it starts" {
  start = ward().shifts[0].period.start
  expect obstacles("ann mon-early cat thu-early", ward(), start - 1ms) == []
  expect obstacles("ann mon-early cat thu-early", ward(), start) == [:started("mon-early")]
}

test "a shortage elsewhere in the roster doesn't block a swap" {
  roster = ward_with([("wed-early", ["cat"])])
  expect obstacles("ann mon-early cat thu-early", roster) == []
}

test "an exchange can't name a nurse or a shift twice" {
  first = Duty { nurse: "ann", shift: "mon" }
  expect Exchange.of([first]) is none
  expect Exchange.of([first, Duty { nurse: "ann", shift: "tue" }]) is none
  expect Exchange.of([first, Duty { nurse: "bob", shift: "mon" }]) is none
}

test "a gift changes its shift, and nothing comes back" {
  expect review(ward(), exchange_of("ann mon-early cat"), Moment.epoch())
    == :allowed(ward_with([("mon-early", ["cat", "dev"])]))
}

test "a gift's taker keeps all of their shifts, which count against their rest" {
  expect obstacles("bob tue-late cat", ward())
    == [:rest(Duty { nurse: "cat", shift: "tue-late" }, :short_rest("wed-early", 9h, 11))]
  expect obstacles("fay sun-night eve", ward())
    == [:rest(Duty { nurse: "eve", shift: "sun-night" }, :too_many_nights(2))]
}

test "a gift has to be a nurse's own coming shift, and go to one of the ward's nurses" {
  expect obstacles("ann mon-early cat", ward(), ward().shifts[0].period.start)
    == [:started("mon-early")]
  expect obstacles("gus tue-late zed", ward()) == [:unknown_nurse("zed")]
  expect obstacles("gus mon-early zed", ward())
    == [:not_working(Duty { nurse: "gus", shift: "mon-early" }), :unknown_nurse("zed")]
}

test "on random wards, a gift is allowed just when the plain model allows it" {
  is_odd = each(false, true)
  has_limit = each(false, true)
  var rng = random.new(5), allowed = 0
  for _ in 0..100 {
    roster = model.random_ward(edit rng, is_odd, has_limit)
    now = Moment.epoch() + rng.below(3) * 8h
    nurses = roster.nurses.keys()
    for duty in model.all_duties(roster) {
      taker = nurses[rng.below(nurses.size)]
      gift = Exchange.gift(duty, taker) else continue
      is_allowed = review(roster, gift, now) is :allowed(_)
      expect is_allowed == model.is_allowed(roster, [duty], now, taker)
      if is_allowed { allowed += 1 }
    }
  }

  expect allowed > 100
}
