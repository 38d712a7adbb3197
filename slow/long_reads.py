#!/usr/bin/env python3
"""Asks for retake lists and manifests that take about 250 ms, the usual limit on a request's CPU.

A read that ends just at its limit can be refused, so this adds and removes pictures to stay there.
It takes over a minute. Run `stet build`, and then `slow/long_reads.py tmp/main`.
"""
import sys
import time
from pathlib import Path

sys.path.insert(0, str(Path(__file__).resolve().parent.parent / "test"))
from harness import PNG, Server

EDITION = "/releases/1/languages/de"
IDS = [f"message-{n}".ljust(150, "x") for n in range(50_000)]

server = Server(sys.argv[1], signed_in_reads=True)
call = server.call


def set_up():
    call("POST", "/languages", {"tag": "de", "name": "Deutsch"}, 201)
    call("PUT", "/languages/de/team/admin", status=204)
    call("POST", "/releases", {"name": "1"}, 201)
    pages = {f"page-{p}": [f"f{(p + n) % 5_000}" for n in range(40)] for p in range(5_000)}
    call("PUT", "/releases/1/pages", {"pages": pages}, 204)
    call("PUT", f"{EDITION}/messages", {"messages": {id: "x" * 170 for id in IDS}}, 204)


def read_near_the_limit():
    pictures = 0
    for listing in ["retakes", "manifest"] * 200:
        began = time.monotonic()
        server.send("GET", f"{EDITION}/{listing}")
        is_short = time.monotonic() - began < 0.256
        for _ in range(8):
            if is_short:
                query = "&".join(f"message={IDS[(pictures + n * 241) % len(IDS)]}" for n in range(200))
                call("PUT", f"{EDITION}/pictures/f{pictures}?{query}", PNG, 201)
                pictures += 1
            elif pictures > 0:
                pictures -= 1
                call("DELETE", f"{EDITION}/pictures/f{pictures}", status=204)


with server:
    set_up()
    read_near_the_limit()
