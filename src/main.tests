// These tests run the real main on a simulated network, disk and clock.
import server/scenarios { run_command, write_file }
import ./fixtures { ward, ward_json }

with scenarios

fn with_roster(scene: fn()) {
  scenarios.run(main, autostart: false, () => {
    write_file("ward.json", ward_json())
    expect run_command("publish ward.json").stdout == "published revision 1\n"
    scene()
  })
}

test "a roster can be exported, edited and published again, with a warning for what it breaks" {
  with_roster(() => {
    exported = run_command("export").stdout
    write_file("new.json", exported.replace(`"max_nights_in_a_row": 2`, `"max_nights_in_a_row": 1`))
    expect run_command("publish new.json").stdout.lines() == [
      "published revision 2",
      "warning nights: fri-night would put eve over the limit of 1 in a row",
      "warning nights: sat-night would put eve over the limit of 1 in a row",
    ]
  })
}

test "a file that's out of date or invalid isn't published" {
  with_roster(() => {
    write_file("new.json", each<Text>(ward_json().replace("gus", "hal"), "[]"))
    expect run_command("publish new.json").exit_code == 1
    expect run_command("export").stdout.trim()
      == roster_file.encode(Draft { revision: 1, roster: ward() })
  })
}
