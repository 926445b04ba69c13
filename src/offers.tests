import random
import ./fixtures { day_shift, morning, small_ward }
import ./model
import ./roster { Roster }
import ./swap { Exchange }

test "a colleague's nearest three shifts are named, and ties go by start and then by name" {
  roster = small_ward([
    day_shift("far", 1, 9, ["bob"]),
    day_shift("z-before", 76, 84, ["bob"]),
    day_shift("y-before", 76, 80, ["bob"]),
    day_shift("mine", 100, 108, ["ann"]),
    day_shift("after", 124, 132, ["bob"]),
  ])
  search = Search { roster, noes: Set(), now: morning }
  expect find(search, Duty { nurse: "ann", shift: "mine" }, none).offers
    == [Offer { colleague: "bob", takes_gift: true, swaps: ["y-before", "z-before", "after"] }]
}

// Tries a gift to each colleague, and a swap for each of their duties.
fn model_offers(roster: Roster, duty: Duty, now: Moment) -> List<Offer> {
  var offers = List<Offer>()
  for colleague in roster.nurses.keys().sorted().filter(nurse => nurse != duty.nurse) {
    takes_gift = model.is_allowed(roster, [duty], now, taker: colleague)
    var theirs = model.all_duties(roster).filter(other => {
      other.nurse == colleague and model.is_allowed(roster, [duty, other], now)
    })

    theirs.sort_by(other => other.shift[..])
    theirs.sort_by(other => model.start_of(roster, other))
    theirs.sort_by(other => (model.start_of(roster, other) - model.start_of(roster, duty)).abs())
    swaps = theirs.first_items(3).map(other => other.shift)
    if takes_gift or swaps.size > 0 { offers.push(Offer { colleague, takes_gift, swaps }) }
  }

  offers
}

fn Offer.exchanges(self, duty: Duty) -> List<Exchange> {
  var all = @swaps.map(shift => Exchange { duties: [duty, Duty { nurse: @colleague, shift }] })
  if @takes_gift { all.push(Exchange { duties: [duty], taker: @colleague }) }
  all
}

test "on random wards, the pages have just the plain model's offers, and each would be allowed" {
  set_time_limit(120s)
  is_odd = each(false, true)
  has_limit = each(false, true)
  var rng = random.new(6), paged_count = 0, swap_only_count = 0
  for _ in 0..200 {
    roster = model.random_ward(edit rng, is_odd, has_limit)
    now = Moment.epoch() + rng.below(3) * 14h
    search = Search { roster, noes: Set(), now }
    var duties = model.all_duties(roster).filter(duty => now < model.start_of(roster, duty))
    rng.shuffle(edit duties)
    for duty in duties.first_items(4) {
      expected = model_offers(roster, duty, now)
      page = find(search, duty, none)
      expect page == Page { offers: expected.first_items(6), more: expected.get(6)?.colleague }
      if page.more is not none {
        expect find(search, duty, page.more) == Page { offers: expected[6..], more: none }
        paged_count += 1
      }

      for exchange in expected.flat_map(offer => offer.exchanges(duty)) {
        expect swap.review(roster, exchange, now) is :allowed(_)
      }

      swap_only_count += expected.count(offer => not offer.takes_gift)
    }
  }

  expect paged_count > 10 and swap_only_count > 100
}
