// A file that would undo a swap, or forget a recent duty.
import server/scenarios { run_command, send_sigterm, start }
import ../fixtures {
  coming_days, day_shift, last_night, limited_rules, morning, night_shift, small_ward, ward,
  ward_with,
}
import ../roster { Roster, Shift }
import ../roster_file
import ./samples { gift, gift_approval, wednesday_gift }
import ./steps {
  file_of, publish_export, publish_file, publish_roster, publish_sample, send, start_server,
  with_roster, with_server, with_small_ward,
}

with scenarios

const three_way = "SWAP 1 gus tue-late ann mon-early cat thu-early"

const lost_swaps: List<Str> = [
  "loses swap: ann gave away mon-early at revision 2",
  "loses swap: cat was given mon-early at revision 2",
  "loses swap: ann was given tue-late at revision 2",
  "loses swap: gus gave away tue-late at revision 2",
  "loses swap: cat gave away thu-early at revision 2",
  "loses swap: gus was given thu-early at revision 2",
]

const advice = "put these duties back, or publish with --anyway"

const today = day_shift("today", 1, 9, ["bob"])

// The scene begins at revision 2, with the server stopped.
fn with_three_way_swap(scene: fn()) {
  with_server(() => {
    expect send("a", three_way).starts_with("APPROVED 2")
    send_sigterm()
    scene()
  })
}

fn publish_shifts(
  revision: Size,
  shifts: [Shift],
  anyway: Bool = false,
) -> scenarios.CommandResult {
  publish_roster(revision, small_ward(shifts), anyway)
}

fn is_today_refused_for_recovery(revision: Size) -> Bool {
  start_server()
  send("a", "SWAP {revision} ann later bob today")
    .starts_with("REFUSED {revision}\nobstacle recovery: ann would have 2h")
}

test "an old file can't undo a swap, even with its revision brought up to date" {
  with_three_way_swap(() => {
    exported = run_command("export").stdout
    refused = publish_sample(2)
    expect refused.exit_code == 1 and refused.stdout == ""
    expect refused.stderr.lines() == lost_swaps + [advice]
    expect run_command("export").stdout == exported

    unedited = publish_file(exported)
    expect unedited.stdout == "published revision 3\n" and unedited.stderr == ""
    expect publish_sample(3).stderr.lines() == lost_swaps + [advice]

    stale = publish_sample(2, anyway: each(false, true))
    expect stale.exit_code == 1
    expect stale.stderr == "the roster is at revision 3, so export it and edit that\n"
  })
}

test "a swap can be undone with --anyway, which warns of it once, and a repeat doesn't redo it" {
  with_three_way_swap(() => {
    expect publish_export().exit_code == 0

    undone = publish_sample(3, anyway: true)
    expect undone.exit_code == 0 and undone.stderr == ""
    expect undone.stdout == "published revision 4\nwarning {lost_swaps.join("\nwarning ")}\n"
    expect publish_sample(4).stdout == "published revision 5\n"

    start([])
    expect send("b", three_way).starts_with("APPROVED 2")
    expect send("b", "STAFF mon-early").contains("nurse ann")
  })
}

test "an old file can't undo a gift" {
  with_server(() => {
    expect send("a", gift).starts_with("APPROVED 2")
    send_sigterm()
    refused = publish_sample(2)
    expect refused.exit_code == 1
    expect refused.stderr.lines() == lost_swaps[..2] + [advice]
  })
}

test "a file can't put a nurse back on a shift that they gave away, unless it's published anyway" {
  with_server(() => {
    expect send("a", gift).starts_with("APPROVED 2")
    send_sigterm()
    line = "loses swap: ann gave away mon-early at revision 2"
    beside = ward_with([("mon-early", ["cat", "dev", "ann"])])
    refused = publish_roster(2, beside)
    expect refused.exit_code == 1 and refused.stderr == "{line}\n{advice}\n"
    expect publish_roster(2, ward()).stderr
      == "{line}\nloses swap: cat was given mon-early at revision 2\n{advice}\n"

    forced = publish_roster(2, beside, anyway: true)
    expect forced.exit_code == 0 and forced.stdout == "published revision 3\nwarning {line}\n"
    expect publish_export().stdout == "published revision 4\n"
  })
}

test "once a shift is dropped, its taker is no longer on it, and its giver is forgotten" {
  with_server(() => {
    expect send("a", gift) == gift_approval
    send_sigterm()
    exported = roster_file.decode(run_command("export").stdout).roster
    shifts = exported.shifts.filter(shift => shift.name() != "mon-early")
    dropped = publish_roster(2, Roster(exported.rules, exported.nurses, shifts), anyway: true)
    expect dropped.stdout.starts_with("published revision 3\n")

    start([])
    expect send("a", gift) == "{gift_approval}\nwarning cat is no longer on mon-early at revision 3"

    send_sigterm()
    restored = publish_sample(3)
    expect restored.stdout == "published revision 4\n" and restored.stderr == ""
  })
}

test "a publish makes every earlier revision stale, and a lost swap gives the one that it led to" {
  with_server(() => {
    expect send("a", wednesday_gift).starts_with("APPROVED 2")
    send_sigterm()
    expect publish_export().stdout == "published revision 3\n"

    start([])
    expect send("b", "GIVE 2 ann mon-early cat") == "STALE 3"
    expect send("b", "GIVE 3 cat thu-early fay").starts_with("APPROVED 4")
    expect send("b", "GIVE {each(1, 2)} ann mon-early cat") == "STALE 4"
    expect send("b", "GIVE 3 ann mon-early cat").starts_with("APPROVED 5")

    send_sigterm()
    refused = publish_roster(5, ward_with([
      ("wed-early", ["cat", "eve"]),
      ("thu-early", ["bob", "fay", "eve"]),
    ]))
    expect refused.exit_code == 1
    expect refused.stderr.lines() == [
      "loses swap: ann gave away mon-early at revision 5",
      "loses swap: cat was given mon-early at revision 5",
      advice,
    ]
  })
}

test "a file without last night's shift can't let its nurse swap onto this morning's" {
  with_small_ward(coming_days + [last_night], () => {
    instead = each<List<Shift>>(
      [],
      [night_shift("last-night", 157, 167, ["ann"])],
      [night_shift("last-night", -11, -1, ["bob"])],
    )
    refused = publish_shifts(1, coming_days + instead)
    expect refused.exit_code == 1
    expect refused.stderr == "loses rest: ann worked last-night\n{advice}\n"
    expect is_today_refused_for_recovery(1)
  })
}

test "a recent shift may be renamed, and still counts" {
  with_small_ward(coming_days + [last_night], () => {
    renamed = night_shift("old-night", -11, -1, ["ann"])
    expect publish_shifts(1, coming_days + [renamed]).stdout == "published revision 2\n"
    expect is_today_refused_for_recovery(2)
  })
}

test "a recent shift is lost even if its nurse has left" {
  with_small_ward([last_night, today], () => {
    refused = publish_shifts(1, [today])
    expect refused.exit_code == 1
    expect refused.stderr == "loses rest: ann worked last-night\n{advice}\n"

    forced = publish_shifts(1, [today], anyway: true)
    expect forced.exit_code == 0
    expect forced.stdout == "published revision 2\nwarning loses rest: ann worked last-night\n"
  })
}

test "the older shifts of a nurse who has left may be dropped" {
  with_small_ward([night_shift("last-night", -60, -50, ["ann"]), today], () => {
    expect publish_shifts(1, [today]).stdout == "published revision 2\n"
  })
}

test "a recent night's whole run has to stay, and older shifts needn't" {
  run = [night_shift("n1", -59, -49, ["ann"]), night_shift("n2", -35, -25, ["ann"]), last_night]
  older = [night_shift("n0", -160, -150, ["ann"]), day_shift("d1", -58, -50, ["bob"])]
  with_small_ward(coming_days + run + older, () => {
    expect publish_shifts(1, coming_days).stderr.lines() == [
      "loses rest: ann worked n1",
      "loses rest: ann worked n2",
      "loses rest: ann worked last-night",
      advice,
    ]
    expect publish_shifts(1, coming_days + run).stdout == "published revision 2\n"
  })
}

test "past shifts count toward the limit on hours, so a file can't drop last week's" {
  past = day_shift("old", -100, -88, ["ann"])
  var soon = day_shift("soon", 24, 36, ["bob"])
  soon.period.end += 30m
  coming: List<Shift> = [soon, day_shift("later", 68, 80, ["bob"])]
  roster = small_ward(coming + [past], limited_rules)
  warnings = ["soon", "later"].map(shift => {
    "hours: bob would work 24h30m in 7 days with {shift}, and may work 20h"
  })

  with_roster(file_of(0, roster), warnings, at: morning, () => {
    refused = publish_roster(1, Roster(limited_rules, roster.nurses, coming))
    expect refused.exit_code == 1 and refused.stderr == "loses rest: ann worked old\n{advice}\n"

    start_server()
    expect send("a", "GIVE 1 bob soon ann")
      == "REFUSED 1\nobstacle hours: ann would work 24h30m in 7 days with soon, and may work 20h"
    expect send("a", "GIVE 1 bob later ann").starts_with("APPROVED 2")
  })
}

test "with --anyway, a lost duty's warning comes before the others" {
  with_small_ward(coming_days + [last_night], () => {
    shifts = coming_days + [day_shift("empty", -30, -22, [])]
    expect publish_shifts(1, shifts, anyway: true).stdout.lines() == [
      "published revision 2",
      "warning loses rest: ann worked last-night",
      "warning skills: empty needs rn, and nobody on it would be qualified",
    ]
  })
}
