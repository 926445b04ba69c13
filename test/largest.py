#!/usr/bin/env python3
"""Runs the built server on the largest rosters allowed, over real UDP, with a client of its own.

Each function whose name begins with `check_` runs in an empty folder, and needs none of the others.
"""
import contextlib
import datetime
import hmac
import json
import os
import socket
import subprocess
import time

PROGRAM, PORT = os.environ["PROGRAM"], int(os.environ["PORT"])
KEY = os.environ["WARD_KEY"] = "0123456789abcdef0123456789abcdef"
NURSES = [f"nurse{i:027}" for i in range(200)]
SHIFTS = [f"shift{i:027}" for i in range(1200)]
SKILLS = [f"skill{i:027}" for i in range(40)]
RULES = {"min_rest_hours": 0, "max_nights_in_a_row": 31, "rest_after_nights_hours": 24}
FAR_AHEAD = datetime.datetime(2200, 1, 1, tzinfo=datetime.timezone.utc)
HOUR = datetime.timedelta(hours=1)
THOUSANDS = 2000

# These are for `full_roster`. The three-way swap is the last option for the unskilled one.
FIND = f"FIND {NURSES[0]} {SHIFTS[0]}"
UNSKILLED_GIFT = f"GIVE 1 {NURSES[0]} {SHIFTS[0]} {NURSES[199]}"
UNSKILLED_SWAP = f"SWAP 1 {NURSES[0]} {SHIFTS[0]} {NURSES[41]} {SHIFTS[1]}"
THREE_WAY = f"{NURSES[0]} {SHIFTS[0]} {NURSES[41]} {SHIFTS[1]} {NURSES[199]} {SHIFTS[4]}"
OTHER_THREE_WAY = f"{NURSES[2]} {SHIFTS[0]} {NURSES[42]} {SHIFTS[1]} {NURSES[81]} {SHIFTS[2]}"


# Rosters


def shift(name, start, length, staff, roles=(), night=False):
    return {
        "name": name,
        "start": start.isoformat(),
        "end": (start + length).isoformat(),
        "night": night,
        "roles": roles,
        "staff": staff,
    }


def full_roster(role_count, spacing=8 * HOUR, nights=True, **rules):
    """Nurse 0 has no skills, and works only shift 0, which can spare them. Shift 1 needs everyone.

    Every shift has 40 staff, so the other shifts can spare one of them if they have 39 roles.
    """
    shifts = [
        shift(
            name,
            FAR_AHEAD + spacing * i,
            spacing,
            staff=[NURSES[1 + (40 * i + j) % 199] for j in range(40)],
            roles=SKILLS[:{0: 39, 1: 40}.get(i, role_count)],
            night=nights and i % 3 == 2,
        )
        for i, name in enumerate(SHIFTS)
    ]
    shifts[0]["staff"][0] = NURSES[0]
    nurses = {nurse: [] if nurse == NURSES[0] else SKILLS for nurse in NURSES}
    return {"revision": 0, "rules": {**RULES, **rules}, "nurses": nurses, "shifts": shifts}


def endless_nights_roster():
    """The same 40 nurses have worked every shift, as one run of nights that's still going on."""
    first_start = datetime.datetime.now(datetime.timezone.utc) - (24 * 1199 + 1) * HOUR
    nights = [
        shift(name, first_start + 24 * i * HOUR, 2 * HOUR, NURSES[1:41], SKILLS[:39], night=True)
        for i, name in enumerate(SHIFTS)
    ]
    return {**full_roster(role_count=39), "shifts": nights}


def one_shift_roster():
    return {
        "revision": 0,
        "rules": RULES,
        "nurses": {"ann": [], "bob": [], "cat": []},
        "shifts": [shift("mon", FAR_AHEAD, 8 * HOUR, ["ann"])],
    }


# Running the program


def try_to_publish(roster, *flags):
    """Returns the exit code, and the lines of standard output and of standard error."""
    with open("roster.json", "w") as file:
        json.dump(roster, file, indent=2)
    started = time.monotonic()
    command = [PROGRAM, "publish", *flags, "roster.json"]
    done = subprocess.run(command, capture_output=True, text=True)
    print(f"  publish: exit {done.returncode}, {time.monotonic() - started:.3f}s")
    # The store logs remarks of its own on a roster this large.
    remarks = ("journal:", "store:")
    errors = [line for line in done.stderr.splitlines() if not line.startswith(remarks)]
    return done.returncode, done.stdout.splitlines(), errors


def publish(roster, *flags):
    """Expects the roster to be published, and returns its warnings."""
    code, lines, errors = try_to_publish(roster, *flags)
    assert code == 0 and lines[0] == f"published revision {roster['revision'] + 1}", errors[:3]
    return lines[1:]


def losses_of(roster):
    """Expects the roster to be refused, and returns the lines for the duties that it loses."""
    code, _, errors = try_to_publish(roster)
    assert code == 1
    return errors[:-1]


def export():
    return json.loads(subprocess.check_output([PROGRAM, "export"]))


@contextlib.contextmanager
def serving():
    """Starts the server, and kills it at the end of the block."""
    command = [PROGRAM, "serve", "--listen", f"127.0.0.1:{PORT}"]
    with subprocess.Popen(command, stdout=subprocess.PIPE) as server:
        try:
            assert server.stdout.readline().startswith(b"listening")
            yield server
        finally:
            server.kill()


def sign(direction, text):
    return hmac.new(KEY.encode(), f"{direction} {text}".encode(), "sha256").hexdigest()


def ask(body, quiet=False):
    started = time.monotonic()
    with socket.socket(socket.AF_INET, socket.SOCK_DGRAM) as client:
        client.settimeout(30)
        client.sendto(f"{sign('request', f't {body}')} t {body}".encode(), ("127.0.0.1", PORT))
        signature, text = client.recv(65536).decode().split(" ", 1)
    assert signature == sign("reply", text)
    lines = text.removeprefix("t ").split("\n")
    if not quiet:
        seconds = time.monotonic() - started
        print(f"  {body.split()[0]}: {lines[0]}, {len(text)} bytes, {seconds:.3f}s")
    return lines


def make_three_way_swap():
    """Brings a full roster from revision 1 to 2, and returns the reply."""
    approval = ask(f"SWAP 1 {THREE_WAY}")
    assert approval[0] == "APPROVED 2"
    return approval


def pass_shift_back_and_forth():
    """Leaves the one shift with Ann again, and returns the revision that this comes to."""
    for revision in range(1, THOUSANDS + 1):
        handover = "ann mon bob" if revision % 2 else "bob mon ann"
        assert ask(f"GIVE {revision} {handover}", quiet=True)[0] == f"APPROVED {revision + 1}"
    return THOUSANDS + 1


# Searches


def check_find_is_no_slower_than_a_refusal_that_rules_out_every_colleague():
    publish(full_roster(role_count=40))
    with serving():
        started = time.monotonic()
        assert [line.split()[0] for line in ask(UNSKILLED_SWAP)] == ["REFUSED", "obstacle"]
        searched = time.monotonic()
        assert [line.split()[0] for line in ask(FIND)] == ["OK"] + ["give"] * 6 + ["more"]
        assert time.monotonic() - searched <= searched - started


def check_find_pages_through_everyone_who_is_not_on_the_shift():
    publish(full_roster(role_count=40))
    with serving():
        page, found = ask(FIND), []
        while page[-1].startswith("more"):
            found += page[1:-1]
            page = ask(f"{FIND} {page[-1].split()[1]}", quiet=True)
        assert found + page[1:] == [f"give {nurse}" for nurse in [NURSES[1]] + NURSES[41:]]


def check_nobody_can_help_when_every_shift_is_in_one_week():
    spacing = datetime.timedelta(minutes=8)
    warnings = publish(full_roster(40, spacing, nights=False, max_hours_in_7_days=1))
    assert [line[:13] for line in warnings] == ["warning hours"] * (1200 * 40 - 1)
    with serving():
        assert ask(FIND) == ["OK 1"]
        assert ask(UNSKILLED_GIFT)[1].startswith("obstacle hours")


def check_a_refusal_has_an_option_for_everyone_who_is_not_on_the_shift():
    publish(full_roster(role_count=39))
    with serving():
        options = ask(UNSKILLED_SWAP)[2:]
        assert len(options) == 159, len(options)
        assert options[-1] == f"option {THREE_WAY}", options[-1]
        assert ask(f"CHECK 1 {THREE_WAY}")[0] == "ALLOWED 1"
        make_three_way_swap()


# Revisions, repeats and noes


def check_an_earlier_revision_will_do_for_anyone_who_is_on_their_shift():
    publish(full_roster(role_count=40))
    with serving():
        assert ask(UNSKILLED_GIFT)[0] == "APPROVED 2"
        assert ask(UNSKILLED_SWAP) == ["STALE 2"]
        late_swap = f"1 {NURSES[2]} {SHIFTS[0]} {NURSES[41]} {SHIFTS[1]}"
        assert ask(f"CHECK {late_swap}")[0] == "ALLOWED 2"
        assert ask(f"SWAP {late_swap}")[0] == "APPROVED 3"
        assert ask(f"GIVE 1 {NURSES[3]} {SHIFTS[0]} {NURSES[4]}")[0] == "REFUSED 3"


def check_a_swap_outlasts_a_kill_and_is_exported():
    publish(full_roster(role_count=39))
    with serving():
        approval = make_three_way_swap()
    with serving() as server:
        assert ask(f"SHIFTS {NURSES[1]}")[0] == "OK 2"
        assert ask(f"SWAP 1 {THREE_WAY}") == approval
        assert sum(" as " in line for line in ask(f"STAFF {SHIFTS[1]}")) == 40
        server.terminate()
        assert server.wait(30) == 0

    exported = export()
    assert exported["revision"] == 2 and exported["shifts"][0]["staff"][0] == NURSES[41]
    assert try_to_publish(exported) == (0, ["published revision 3"], [])


def check_a_no_outlasts_a_kill_and_a_publish():
    publish(full_roster(role_count=39))
    with serving():
        make_three_way_swap()
        assert ask(f"SWAP 3 {OTHER_THREE_WAY}") == ["STALE 2"]
    publish(export())
    with serving():
        assert ask(f"SWAP 3 {OTHER_THREE_WAY}") == ["STALE 3"]
    publish({**full_roster(role_count=39), "revision": 3}, "--anyway")
    with serving():
        assert ask(f"SWAP 4 {OTHER_THREE_WAY}")[0] == "APPROVED 5"


def check_the_published_revision_will_do_after_thousands_of_gifts():
    publish(one_shift_roster())
    with serving():
        revision = pass_shift_back_and_forth()
        assert ask("GIVE 1 ann mon bob")[0] == "APPROVED 2"
        for _ in range(2):
            assert ask("GIVE 1 ann mon cat")[0] == f"APPROVED {revision + 1}"


def check_one_no_stands_among_thousands_for_its_revision():
    publish(one_shift_roster())
    with serving():
        revision = pass_shift_back_and_forth() + 1
        assert ask(f"GIVE {revision - 1} ann mon cat")[0] == f"APPROVED {revision}"
        for taker in range(THOUSANDS):
            assert ask(f"GIVE {revision + 1} ann mon n{taker}", quiet=True) == [f"STALE {revision}"]
        assert ask(f"GIVE {revision + 1} ann mon bob") == [f"STALE {revision}"]
        assert ask(f"GIVE {revision} cat mon ann")[0] == f"APPROVED {revision + 1}"
        assert ask(f"GIVE {revision + 1} ann mon bob") == [f"STALE {revision + 1}"]
        assert ask("FIND ann mon") == [f"OK {revision + 1}", "give cat"]


# Lost duties


def check_a_file_undoes_a_swap_only_anyway_and_then_a_repeat_warns():
    roster = full_roster(role_count=39)
    publish(roster)
    with serving():
        approval = make_three_way_swap()
    publish(export())

    old_file = {**roster, "revision": 3}
    assert [line[:10] for line in losses_of({**old_file, "shifts": []})] == ["loses swap"] * 3
    assert sorted(line.split()[3] for line in losses_of(old_file)) == ["gave"] * 3 + ["was"] * 3
    publish(old_file, "--anyway")
    with serving():
        repeat = ask(f"SWAP 1 {THREE_WAY}")
        assert repeat[:4] == approval
        assert [line.split()[3] for line in repeat[4:]] == ["on", "no"] * 3


def check_every_night_of_an_endless_run_is_a_recent_duty():
    roster = endless_nights_roster()
    publish(roster)

    empty_nights = [{**night, "staff": []} for night in roster["shifts"]]
    unstaffed = {**roster, "revision": 1, "shifts": empty_nights}
    lost = [f"loses rest: {nurse} worked {name}" for name in SHIFTS for nurse in NURSES[1:41]]
    assert losses_of(unstaffed) == lost
    assert losses_of({**unstaffed, "nurses": {}}) == lost
    assert publish(unstaffed, "--anyway")[:len(lost)] == [f"warning {line}" for line in lost]


def main():
    top = os.getcwd()
    for name, check in globals().items():
        if name.startswith("check_"):
            print(name)
            os.mkdir(os.path.join(top, name))
            os.chdir(os.path.join(top, name))
            check()


main()
