import random
import ./fixtures { exchange_of, ward }
import ./model
import ./roster { Roster }

fn suggestions(text: Str, now: Moment = Moment.epoch()) -> List<Exchange> {
  three_way_exchanges(Search { roster: ward(), noes: Set(), now }, exchange_of(text))
}

test "each colleague is offered once, whichever way round the swap was asked for" {
  expect suggestions(each("ann mon-early gus tue-late", "gus tue-late ann mon-early")) == [
    exchange_of("gus tue-late ann mon-early bob thu-early"),
    exchange_of("gus tue-late ann mon-early cat thu-early"),
    exchange_of("gus tue-late ann mon-early eve thu-early"),
  ]
}

test "nobody is suggested for a swap that names a wrong or started shift, or three nurses" {
  expect suggestions(each("ann xmas gus tue-late", "ann wed-early gus tue-late")) == []
  expect suggestions("ann mon-early gus tue-late", now: ward().shifts[0].period.start) == []
  expect suggestions("ann mon-early gus tue-late cat wed-early") == []
}

// Tries every duty of every colleague in both directions, and keeps each one's nearest.
fn model_suggestions(roster: Roster, a: Duty, b: Duty, now: Moment) -> List<Exchange> {
  var found = List<Exchange>()
  for nurse in roster.nurses.keys().sorted() {
    var options = List<Exchange>()
    for third in model.all_duties(roster).filter(duty => duty.nurse == nurse) {
      for duties in [[a, b, third], [b, a, third]] {
        exchange = Exchange.of(duties) else continue
        if model.is_allowed(roster, duties, now) { options.push(exchange) }
      }
    }

    nearest = options.min_by(option => {
      (model.start_of(roster, option.duties[2]) - model.start_of(roster, option.duties[1])).abs()
    })

    if nearest is some(option) { found.push(option) }
  }

  found
}

test "on random wards, verdicts and suggestions are those of the plain model" {
  set_time_limit(120s)
  is_odd = each(false, true)
  has_limit = each(false, true)
  var rng = random.new(1), allowed = 0, suggested = 0
  for _ in 0..400 {
    roster = model.random_ward(edit rng, is_odd, has_limit)
    now = Moment.epoch() + rng.below(3) * 8h
    var duties = model.all_duties(roster)
    for turn in 0..20 {
      rng.shuffle(edit duties)
      exchange = Exchange.of(duties.first_items(2 + turn % 2)) else continue
      is_allowed = swap.review(roster, exchange, now) is :allowed(_)
      expect is_allowed == model.is_allowed(roster, exchange.duties, now)
      if is_allowed {
        allowed += 1
      } else if exchange.duties.size == 2 {
        options = three_way_exchanges(Search { roster, noes: Set(), now }, exchange)
        expect options == model_suggestions(roster, duties[0], duties[1], now)
        expect options.all(option => swap.review(roster, option, now) is :allowed(_))
        suggested += options.size
      }
    }
  }

  expect allowed > 100 and suggested > 100
}
