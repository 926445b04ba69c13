// Publishing and exporting a roster.
import server/scenarios { run_command, send_sigterm, start, write_file }
import ../fixtures { day_shift, small_ward, ward, ward_json }
import ./samples { two_way, two_way_approval }
import ./steps {
  file_of, publish_export, publish_file, send, start_server, with_no_data, with_roster, with_server,
}

with scenarios

test "with no data yet, the export is a blank roster that can be published" {
  with_no_data(() => {
    blank = run_command("export")
    expect blank.exit_code == 0
    expect blank.stdout.words().list().join("")
      == `{"revision":0,"rules":{"min_rest_hours":11,"max_nights_in_a_row":4,`
        + `"rest_after_nights_hours":46},"nurses":{},"shifts":[]}`

    expect publish_file(blank.stdout).stdout == "published revision 1\n"
  })
}

test "a roster can be exported, edited and published again, with a warning for what it breaks" {
  with_roster(() => {
    exported = run_command("export").stdout
    edited = exported.replace(`"max_nights_in_a_row": 2`, `"max_nights_in_a_row": 1`)
    expect publish_file(edited).stdout.lines() == [
      "published revision 2",
      "warning nights: fri-night would put eve over the limit of 1 in a row",
      "warning nights: sat-night would put eve over the limit of 1 in a row",
    ]
  })
}

test "a file that's out of date or invalid isn't published" {
  with_roster(() => {
    expect publish_file(each<Text>(ward_json().replace("gus", "hal"), "[]")).exit_code == 1
    expect run_command("export").stdout.trim() == file_of(1, ward())
  })
}

test "a bad roster's reason is printed without quotation marks" {
  with_roster(() => {
    file = ward_json().replace(`["ann", "dev"]`, `["ann", "dev", "zed"]`)
    refused = publish_file(file, anyway: each(false, true))
    expect refused.exit_code == 1
    expect refused.stderr == "bad roster: mon-early lists zed, who isn't one of the nurses\n"
  })
}

test "a file with too many shifts, roles or skills isn't published" {
  with_no_data(() => {
    shifts = List.filled_by(1_201, i => day_shift("s{i}", 24 * i, 24 * i + 8, ["ann"]))
    names = "[{List.filled(41, `"iv"`).join(", ")}]"
    (file, reason) = each<(Text, Text)>(
      (file_of(0, small_ward(shifts)), "a roster may have 200 nurses and 1200 shifts at most"),
      (
        ward_json().replace(`["charge", "iv"], "staff": ["ann"`, names + `, "staff": ["ann"`),
        "shifts[0].roles may have at most 40 names",
      ),
      (ward_json().replace(`"gus": []`, `"gus": ` + names), "nurses.gus may have at most 40 names"),
    )
    refused = publish_file(file)
    expect refused.exit_code == 1 and refused.stderr == "bad roster: {reason}\n"
  })
}

test "nothing is exported while the server is using the data" {
  with_server(() => {
    refused = run_command("export")
    expect refused.exit_code == 3 and refused.stdout == ""
  })
}

test "a file from before a swap can't undo it, whether or not the server is running" {
  with_roster(() => {
    write_file("old.json", run_command("export").stdout)
    start_server()
    expect run_command("publish old.json").exit_code == 3  // The store is in use.
    expect send("a", two_way) == two_way_approval

    send_sigterm()
    expect run_command("publish old.json").stderr.contains("the roster is at revision 2")
    expect publish_export().stdout == "published revision 3\n"

    start([])
    expect send("b", "STAFF mon-early").contains("nurse cat")
    expect send("b", two_way) == two_way_approval
  })
}
