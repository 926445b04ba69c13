#!/usr/bin/env python3
"""Pauses the built server for long enough that a real terminal sends its request twice."""
import os
import pathlib
import signal
import subprocess
import time

PROGRAM, ADDRESS = os.environ["PROGRAM"], f"127.0.0.1:{os.environ['PORT']}"
WARD = pathlib.Path(__file__).resolve().parent.parent / "ward.json"
os.environ["WARD_KEY"] = "0123456789abcdef0123456789abcdef"


def start(*words):
    return subprocess.Popen([PROGRAM, *words], stdout=subprocess.PIPE, text=True)


def start_asking(request):
    return start("ask", "--server", ADDRESS, *request.split())


subprocess.run([PROGRAM, "publish", WARD], check=True)
with start("serve", "--listen", ADDRESS) as server:
    try:
        assert server.stdout.readline().startswith("listening")
        server.send_signal(signal.SIGSTOP)
        fay = start_asking("GIVE 1 fay sun-night eve")
        time.sleep(0.5)
        eve = start_asking("GIVE 1 eve fri-night ann")
        time.sleep(2)
        server.send_signal(signal.SIGCONT)

        told = fay.communicate()[0].split()[0]
        assert eve.communicate()[0].startswith("APPROVED 2")

        # This waits for the store, and so for any copy of Fay's request that's still being saved.
        assert start_asking("GIVE 1 gus tue-late bob").communicate()[0].startswith("REFUSED")
        staff = start_asking("STAFF sun-night").communicate()[0].splitlines()[2:]
        nurse = {"REFUSED": "fay", "STALE": "fay", "APPROVED": "eve"}[told]
        assert staff == [f"nurse {nurse} as charge"], (told, staff)
    finally:
        server.kill()
