import ./fixtures { limited_ward_json, ward, ward_json }

// Says why the example is refused after an edit.
fn complaint(text: Str, replacement: Str) -> Text {
  _ = decode(ward_json().replace(text, replacement)) catch e { return e.reason }
  "accepted"
}

test "a roster reads back as it was written" {
  draft = Draft { revision: 7, roster: ward() }
  expect decode(encode(draft)) == draft
}

test "shifts are put in order of their starts, whatever their time zones" {
  draft = decode(ward_json().replace("2035-01-02T14:00:00Z", "2035-01-01T08:00:00+02:00"))
  expect draft.roster.shifts[0].name() == "tue-late"
}

test "a roster that contradicts itself is refused" {
  expect complaint("tue-late", "mon-early") == "two shifts are called mon-early"
  expect complaint("01T15:00", "01T07:00") == "mon-early must end after it starts"
  expect complaint(`["ann", "dev"]`, `["ann", "ann"]`) == "mon-early lists a nurse twice"
  expect complaint(`["fay"]`, `["zed"]`) == "sun-night lists zed, who isn't one of the nurses"
  expect complaint(`"gus": []`, `"gus": [], "gus": ["iv"]`) != "accepted"
}

test "a slip can't quietly turn a rule off" {
  expect complaint("min_rest_hours", "min_rest").contains("min_rest")
  expect complaint(`"night": true,`, "").contains("night")
  expect complaint("46", "11").contains("rest_after_nights_hours")
}

test "a limit on hours is optional, and is written back only if there is one" {
  expect not encode(decode(ward_json())).contains("max_hours_in_7_days")

  limit = each(1, 168)
  draft = decode(limited_ward_json("{limit}"))
  expect draft.roster.rules.max_hours_in_7_days == limit and decode(encode(draft)) == draft
}

test "a limit on hours is a whole number from 1 to 168" {
  file = limited_ward_json(each("0", "169", "-1", "37.5", "null", `"29"`))
  expect complaint(ward_json(), file).contains("max_hours_in_7_days")
}

test "a name has to be one that a request can carry" {
  expect complaint("gus", each("Gus", "gus lee", "")).contains("must be 1 to 32 lower-case")
}

test "a ward may have 200 nurses, and no more" {
  count = each(200, 201)
  extra = List.filled_by(count - 7, i => `"n` + "{i}" + `": [], `).join("")
  expect (complaint(`"gus": []`, extra + `"gus": []`) == "accepted") == (count == 200)
}
