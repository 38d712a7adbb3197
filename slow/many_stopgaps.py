#!/usr/bin/env python3
"""Asks for the heaviest stopgaps: 5,000 figures with 200 changes each, behind 999 full barred lists.

Each list names all that the pictures show, but only the last release rewords it. So they don't bar
the pictures from the release before that one.
It takes over a minute. Run `stet build`, and then `slow/many_stopgaps.py tmp/main`.
"""
import json
import sys
import time
from pathlib import Path

sys.path.insert(0, str(Path(__file__).resolve().parent.parent / "test"))
from harness import PNG, Server

FIGURES = [f"f{n}" for n in range(5_000)]
LAST = 999
SHOWN = [f"{n:03}".ljust(150, "x") for n in range(200)]  # These nearly fill a request's head.
QUERY = "&".join(f"message={id}" for id in SHOWN) + "&confirm=true"

server = Server(sys.argv[1], signed_in_reads=True)
call = server.call


def read(address):
    began = time.monotonic()
    _, content = server.send("GET", f"/releases/{LAST}/languages/de/{address}")
    print(f"{time.monotonic() - began:5.1f} s  {len(content):11,} bytes  {address}", flush=True)
    return content


def set_up():
    call("POST", "/languages", {"tag": "de", "name": "Deutsch"}, 201)
    call("PUT", "/languages/de/team/admin", status=204)
    barred = SHOWN + [f"{n:03}".ljust(512, "y") for n in range(800)]
    for release in range(LAST + 1):
        edition = f"/releases/{release}/languages/de"
        figures = FIGURES if release in (LAST - 1, LAST) else FIGURES[:1]
        call("POST", "/releases", {"name": str(release)}, 201)
        call("PUT", f"/releases/{release}/pages", {"pages": {"intro": figures}}, 204)
        call("PUT", f"{edition}/messages", {"messages": dict.fromkeys(SHOWN, str(release == LAST))}, 204)
        if release != LAST:
            call("PUT", f"/releases/{release}/barred", {"messages": barred}, 204)
            for figure in figures:
                call("PUT", f"{edition}/pictures/{figure}?{QUERY}", PNG, 201)


def check_reads():
    assert read("figures/f0?stopgap=true") == PNG
    pictures = json.loads(read("figures/f0/review"))["pictures"]
    assert [p["barred_by"] for p in pictures] == [None] + [str(LAST - 1)] * (LAST - 1)
    assert [r["stopgap"] for r in json.loads(read("retakes"))["retakes"]] == ["de"] * len(FIGURES)
    figures = json.loads(read("manifest"))["figures"]
    assert [f["stopgap"]["changes"] for f in figures] == [SHOWN] * len(FIGURES)


with server:
    set_up()
    check_reads()
