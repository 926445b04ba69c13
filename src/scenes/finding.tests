// The colleagues that FIND and a refusal's options list.
import server/scenarios { run_command, send_sigterm, start }
import ../fixtures { limited_ward_json, ward, ward_json }
import ./samples { gift, wednesday_gift }
import ./steps { publish_export, publish_sample, send, set_clock, with_server }

with scenarios

const monday_offers: List<Str> = [
  "OK 1",
  "give bob",
  "swap bob tue-late thu-early",
  "give cat",
  "swap cat wed-early thu-early",
  "give eve",
  "swap eve thu-early fri-night sat-night",
  "give fay",
  "swap fay wed-early sun-night",
]

test "a nurse can find who could take their shift, at the current revision" {
  with_server(() => {
    expect send("a", "FIND ann mon-early").lines() == monday_offers
    expect send("a", gift).starts_with("APPROVED 2")
    expect send("a", "FIND cat mon-early").starts_with("OK 2\ngive ann\ngive bob\n")
  })
}

test "a nurse can look for someone only to take their own, coming shift" {
  with_server(() => {
    set_clock(ward().shifts[0].period.start)
    (duty, obstacle) = each(
      ("gus mon-early", "not-working: gus isn't on mon-early"),
      ("zed mon-early", "unknown: there's no nurse called zed"),
      ("ann xmas", "unknown: there's no shift called xmas"),
      ("ann mon-early", "started: mon-early has already started"),
    )
    expect send("a", "FIND {duty}") == "REFUSED 1\nobstacle {obstacle}"
  })
}

test "colleagues are found six at a time" {
  extra = ["h4", "h3", "h2", "h1"].map(name => `"` + name + `": ["charge", "iv"], `).join("")
  with_server(ward_json().replace(`"gus": []`, extra + `"gus": []`), () => {
    expect send("a", "FIND ann mon-early").lines()
      == monday_offers + ["give h1", "give h2", "more h3"]
    expect send("a", "FIND ann mon-early h3") == "OK 1\ngive h3\ngive h4"
    expect send("a", "FIND ann mon-early d").ends_with("\ngive h4")
    expect send("a", "FIND ann mon-early z") == "OK 1"
  })
}

test "a gift can't take a nurse over the limit on hours, though a swap may leave them at it" {
  with_server(limited_ward_json("29"), () => {
    expect send("a", "GIVE 1 ann mon-early eve")
      == "REFUSED 1\nobstacle hours: eve would work 37h in 7 days with mon-early, and may work 29h"
    expect send("a", "FIND ann mon-early").lines()
      == monday_offers.filter(line => line != "give eve")
    expect send("a", "CHECK 1 ann mon-early eve thu-early").starts_with("ALLOWED 1")

    send_sigterm()
    expect run_command("export").stdout.contains(`"max_hours_in_7_days": 29`)
  })
}

test "a colleague isn't asked for a shift that has started" {
  with_server(() => {
    request = "SWAP 1 eve thu-early fay sun-night"
    option = "option eve thu-early fay sun-night ann mon-early"
    expect send("a", request).contains(option)

    set_clock(ward().shifts[0].period.start)
    reply = send("a", request)
    expect reply.contains("option") and not reply.contains("mon-early")
  })
}

test "nothing is suggested that was told no before its revision was reached" {
  with_server(() => {
    for request in [
      "GIVE 2 ann mon-early cat",
      "SWAP 2 bob tue-late ann mon-early",
      "GIVE 2 ann mon-early fay",
      "SWAP 2 ann mon-early fay wed-early",
      "SWAP 2 ann mon-early fay sun-night",
      "SWAP 2 bob thu-early gus tue-late ann mon-early",
      "GIVE 3 ann mon-early bob",
    ] {
      expect send("a", request) == "STALE 1"
    }

    send_sigterm()
    expect publish_sample(1).exit_code == 0
    start([])
    expect send("a", "FIND ann mon-early").lines() == [
      "OK 2",
      "give bob",
      "swap bob thu-early",
      "swap cat wed-early thu-early",
      "give eve",
      "swap eve thu-early fri-night sat-night",
    ]
    expect send("a", "{each("SWAP", "CHECK")} 2 ann mon-early gus tue-late").lines()[2..] == [
      "option gus tue-late ann mon-early cat thu-early",
      "option gus tue-late ann mon-early eve thu-early",
    ]
  })
}

test "FIND names a colleague's next nearest shift in place of one that was told no" {
  with_server(() => {
    was_told_no = each(false, true)
    if was_told_no {
      expect send("a", "SWAP 2 ann mon-early eve wed-early") == "STALE 1"
    }

    expect send("b", wednesday_gift).starts_with("APPROVED 2")

    shifts = if was_told_no {
      "thu-early fri-night sat-night"
    } else {
      "wed-early thu-early fri-night"
    }

    expect send("a", "FIND ann mon-early").lines().has("swap eve {shifts}")
  })
}

test "a refusal asks a colleague for their next nearest shift in place of one that was told no" {
  with_server(() => {
    expect send("a", "SWAP 2 eve thu-early fay sun-night dev tue-late") == "STALE 1"
    send_sigterm()
    expect publish_export().stdout == "published revision 2\n"

    start([])
    expect send("a", "CHECK 2 eve thu-early fay sun-night").lines() == [
      "REFUSED 2",
      "obstacle nights: sun-night would put eve over the limit of 2 in a row",
      "option eve thu-early fay sun-night ann mon-early",
      "option eve thu-early fay sun-night cat wed-early",
      "option eve thu-early fay sun-night dev mon-early",
    ]
  })
}
