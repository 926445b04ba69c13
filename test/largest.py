#!/usr/bin/env python3
"""Runs the built server on the largest rosters allowed, over real UDP, with a client of its own."""
import contextlib
import datetime
import hmac
import json
import os
import socket
import subprocess
import time

PROGRAM, PORT = os.environ["PROGRAM"], int(os.environ["PORT"])
KEY = os.environ["WARD_KEY"] = "0123456789abcdef0123456789abcdef"
NURSES = [f"nurse{i:027}" for i in range(200)]
SHIFTS = [f"shift{i:027}" for i in range(1200)]
SKILLS = [f"skill{i:027}" for i in range(40)]


def sign(direction, text):
    return hmac.new(KEY.encode(), f"{direction} {text}".encode(), "sha256").hexdigest()


def ask(body, quiet=False):
    started = time.monotonic()
    with socket.socket(socket.AF_INET, socket.SOCK_DGRAM) as client:
        client.settimeout(30)
        client.sendto(f"{sign('request', f't {body}')} t {body}".encode(), ("127.0.0.1", PORT))
        signature, text = client.recv(65536).decode().split(" ", 1)
    assert signature == sign("reply", text)
    lines = text.removeprefix("t ").split("\n")
    if not quiet:
        print(f"{body.split()[0]}: {lines[0]}, {len(text)} bytes, {time.monotonic() - started:.3f}s")
    return lines


def publish(folder, role_count, spacing=datetime.timedelta(hours=8), nights=True, **rules):
    """Nurse 0 has no skills, and works only shift 0, which can spare them. Shift 1 needs everyone."""
    shifts = []
    for i, name in enumerate(SHIFTS):
        start = datetime.datetime(2200, 1, 1, tzinfo=datetime.timezone.utc)
        start += spacing * i
        shifts.append({
            "name": name,
            "start": start.isoformat(),
            "end": (start + spacing).isoformat(),
            "night": nights and i % 3 == 2,
            "roles": SKILLS[:{0: 39, 1: 40}.get(i, role_count)],
            "staff": [NURSES[1 + (40 * i + j) % 199] for j in range(40)],
        })
    shifts[0]["staff"][0] = NURSES[0]
    roster = {
        "revision": 0,
        "rules": {
            "min_rest_hours": 0, "max_nights_in_a_row": 31, "rest_after_nights_hours": 24, **rules,
        },
        "nurses": {nurse: [] if nurse == NURSES[0] else SKILLS for nurse in NURSES},
        "shifts": shifts,
    }
    with open("roster.json", "w") as file:
        json.dump(roster, file)
    command = [PROGRAM, "--data", folder, "publish", "roster.json"]
    return subprocess.check_output(command, text=True).splitlines()


@contextlib.contextmanager
def serving(folder):
    command = [PROGRAM, "--data", folder, "serve", "--listen", f"127.0.0.1:{PORT}"]
    with subprocess.Popen(command, stdout=subprocess.PIPE) as server:
        try:
            assert server.stdout.readline().startswith(b"listening")
            yield server
        finally:
            server.kill()


UNSKILLED_SWAP = f"SWAP 1 {NURSES[0]} {SHIFTS[0]} {NURSES[41]} {SHIFTS[1]}"
EARLY_SWAP = f"{NURSES[2]} {SHIFTS[0]} {NURSES[42]} {SHIFTS[1]} {NURSES[81]} {SHIFTS[2]}"
FIND = f"FIND {NURSES[0]} {SHIFTS[0]}"

# No shift can spare anyone, so the search for a colleague has to rule out every one.
publish("tight", role_count=40)
with serving("tight"):
    started = time.monotonic()
    assert [line.split()[0] for line in ask(UNSKILLED_SWAP)] == ["REFUSED", "obstacle"]
    searched = time.monotonic()
    assert [line.split()[0] for line in ask(FIND)] == ["OK"] + ["give"] * 6 + ["more"]
    assert time.monotonic() - searched <= searched - started

    # The pages have everyone who isn't already on shift 0.
    page, found = ask(FIND), []
    while page[-1].startswith("more"):
        found += page[1:-1]
        page = ask(f"{FIND} {page[-1].split()[1]}")
    assert found + page[1:] == [f"give {nurse}" for nurse in [NURSES[1]] + NURSES[41:]]
    assert ask(f"GIVE 1 {NURSES[0]} {SHIFTS[0]} {NURSES[199]}")[0] == "APPROVED 2"

    # Revision 1 will still do, for anyone who is on their shift.
    assert ask(UNSKILLED_SWAP) == ["STALE 2"]
    late_swap = f"1 {NURSES[2]} {SHIFTS[0]} {NURSES[41]} {SHIFTS[1]}"
    assert ask(f"CHECK {late_swap}")[0] == "ALLOWED 2"
    assert ask(f"SWAP {late_swap}")[0] == "APPROVED 3"
    assert ask(f"GIVE 1 {NURSES[3]} {SHIFTS[0]} {NURSES[4]}")[0] == "REFUSED 3"

# Every shift is in one week, and every colleague is over the limit on hours, so nobody can help.
lines = publish("packed", 40, datetime.timedelta(minutes=8), nights=False, max_hours_in_7_days=1)
assert [line[:13] for line in lines[1:]] == ["warning hours"] * (1200 * 40 - 1)
with serving("packed"):
    assert ask(FIND) == ["OK 1"]
    assert ask(f"GIVE 1 {NURSES[0]} {SHIFTS[0]} {NURSES[199]}")[1].startswith("obstacle hours")

# Everyone who isn't already on shift 1 can help.
publish("loose", role_count=39)
with open("roster.json") as file:
    original = json.load(file)
with serving("loose"):
    options = ask(UNSKILLED_SWAP)[2:]
    assert len(options) == 159, len(options)
    three_way = options[-1].replace("option", "SWAP 1")
    assert ask(three_way.replace("SWAP", "CHECK"))[0] == "ALLOWED 1"
    approval = ask(three_way)
    assert approval[0] == "APPROVED 2"
    assert ask(f"SWAP 3 {EARLY_SWAP}") == ["STALE 2"]

# That server was killed.
with serving("loose") as server:
    assert ask(f"SHIFTS {NURSES[1]}")[0] == "OK 2"
    assert ask(three_way) == approval
    assert sum(" as " in line for line in ask(f"STAFF {SHIFTS[1]}")) == 40
    server.terminate()
    assert server.wait(30) == 0

exported = json.loads(subprocess.check_output([PROGRAM, "--data", "loose", "export"]))
assert exported["revision"] == 2 and exported["shifts"][0]["staff"][0] == NURSES[41]


def republish(folder, roster, *flags):
    with open("roster.json", "w") as file:
        json.dump(roster, file, indent=2)
    started = time.monotonic()
    command = [PROGRAM, "--data", folder, "publish", *flags, "roster.json"]
    done = subprocess.run(command, capture_output=True, text=True)
    print(f"publish: exit {done.returncode}, {time.monotonic() - started:.3f}s")
    # The store logs remarks of its own on a roster this large.
    errors = [line for line in done.stderr.splitlines() if not line.startswith(("journal:", "store:"))]
    return done.returncode, done.stdout.splitlines(), errors


assert republish("loose", exported) == (0, ["published revision 3"], [])
code, _, errors = republish("loose", {**exported, "revision": 3, "shifts": []})
assert code == 1 and [line[:10] for line in errors[:-1]] == ["loses swap"] * 3

# The no has outlasted a kill and a publish. A repeat warns once its swap has been undone.
with serving("loose"):
    assert ask(f"SWAP 3 {EARLY_SWAP}") == ["STALE 3"]
code, _, errors = republish("loose", {**original, "revision": 3})
assert code == 1 and sorted(line.split()[3] for line in errors[:-1]) == ["gave"] * 3 + ["was"] * 3
assert republish("loose", {**original, "revision": 3}, "--anyway")[0] == 0
with serving("loose"):
    repeat = ask(three_way)
    assert repeat[:4] == approval and [line.split()[3] for line in repeat[4:]] == ["on", "no"] * 3
    assert ask(f"SWAP 4 {EARLY_SWAP}")[0] == "APPROVED 5"

# The same 40 nurses have worked every shift, as one run of nights that's still going on.
now = datetime.datetime.now(datetime.timezone.utc)
nights = [{
    **shift,
    "start": (now + datetime.timedelta(hours=24 * (i - 1199) - 1)).isoformat(),
    "end": (now + datetime.timedelta(hours=24 * (i - 1199) + 1)).isoformat(),
    "night": True,
    "staff": NURSES[1:41],
} for i, shift in enumerate(exported["shifts"])]
assert republish("nights", {**exported, "revision": 0, "shifts": nights})[0] == 0

restaffed = {**exported, "revision": 1, "shifts": [{**night, "staff": []} for night in nights]}
lost = [f"loses rest: {nurse} worked {shift}" for shift in SHIFTS for nurse in NURSES[1:41]]
code, _, errors = republish("nights", restaffed)
assert code == 1 and errors[:-1] == lost
code, _, errors = republish("nights", {**restaffed, "nurses": {}})
assert code == 1 and errors[:-1] == lost
code, lines, _ = republish("nights", restaffed, "--anyway")
assert code == 0 and lines[1:1 + len(lost)] == [f"warning {line}" for line in lost]

# A shift goes back and forth thousands of times, and the publish's revision is still recent enough.
GIFTS = 2000
small = {**exported, "revision": 0, "nurses": {"ann": [], "bob": [], "cat": []}, "shifts": [
    {**exported["shifts"][0], "name": "mon", "roles": [], "staff": ["ann"]},
]}
assert republish("busy", small)[0] == 0
with serving("busy"):
    for revision in range(1, GIFTS + 1):
        handover = "ann mon bob" if revision % 2 else "bob mon ann"
        assert ask(f"GIVE {revision} {handover}", quiet=True)[0] == f"APPROVED {revision + 1}"
    assert ask("GIVE 1 ann mon bob")[0] == "APPROVED 2"
    for _ in range(2):
        assert ask("GIVE 1 ann mon cat")[0] == f"APPROVED {GIFTS + 2}"

    # Thousands of noes are saved for one revision, and the one that matters stands.
    for taker in range(GIFTS):
        assert ask(f"GIVE {GIFTS + 3} ann mon n{taker}", quiet=True) == [f"STALE {GIFTS + 2}"]
    assert ask(f"GIVE {GIFTS + 3} ann mon bob") == [f"STALE {GIFTS + 2}"]
    assert ask(f"GIVE {GIFTS + 2} cat mon ann")[0] == f"APPROVED {GIFTS + 3}"
    assert ask(f"GIVE {GIFTS + 3} ann mon bob") == [f"STALE {GIFTS + 3}"]
    assert ask("FIND ann mon") == [f"OK {GIFTS + 3}", "give cat"]
