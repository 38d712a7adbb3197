#!/usr/bin/env python3
"""Asks for the heaviest stopgaps: 5,000 figures with 200 changes each, behind 999 full barred lists.

Each list names all that the pictures show, but only the last release rewords it. So they don't bar
the pictures from the release before that one.
It takes over a minute. Run `stet build`, and then `slow/many_stopgaps.py tmp/main`.
"""
import json
import os
import subprocess
import sys
import tempfile
import time
import urllib.request

PNG = b"\x89PNG\r\n\x1a\n\0\0\0\rIHDR"
PORT = os.environ.get("PORT", "8091")
FIGURES = [f"f{n}" for n in range(5_000)]
LAST = 999
SHOWN = [f"{n:03}".ljust(150, "x") for n in range(200)]  # These nearly fill a request's head.
QUERY = "&".join(f"message={id}" for id in SHOWN) + "&confirm=true"
headers = {}


def call(method, path, body=None):
    """Raises an HTTPError for any refusal."""
    request = urllib.request.Request(f"http://127.0.0.1:{PORT}{path}", body, headers, method=method)
    if isinstance(body, dict):
        request.data = json.dumps(body).encode()
        request.add_header("content-type", "application/json")
    with urllib.request.urlopen(request, timeout=60) as reply:
        return reply.read()


def read(address):
    began = time.monotonic()
    content = call("GET", f"/releases/{LAST}/languages/de/{address}")
    print(f"{time.monotonic() - began:5.1f} s  {len(content):11,} bytes  {address}", flush=True)
    return content


def set_up():
    login = call("POST", "/login", {"name": "admin", "password": "a long password"})
    headers["authorization"] = f"Bearer {json.loads(login)['token']}"
    call("POST", "/languages", {"tag": "de", "name": "Deutsch"})
    call("PUT", "/languages/de/team/admin")
    barred = SHOWN + [f"{n:03}".ljust(512, "y") for n in range(800)]
    for release in range(LAST + 1):
        edition = f"/releases/{release}/languages/de"
        figures = FIGURES if release in (LAST - 1, LAST) else FIGURES[:1]
        call("POST", "/releases", {"name": str(release)})
        call("PUT", f"/releases/{release}/pages", {"pages": {"intro": figures}})
        call("PUT", f"{edition}/messages", {"messages": dict.fromkeys(SHOWN, str(release == LAST))})
        if release != LAST:
            call("PUT", f"/releases/{release}/barred", {"messages": barred})
            for figure in figures:
                call("PUT", f"{edition}/pictures/{figure}?{QUERY}", PNG)


def check_reads():
    assert read("figures/f0?stopgap=true") == PNG
    pictures = json.loads(read("figures/f0/review"))["pictures"]
    assert [p["barred_by"] for p in pictures] == [None] + [str(LAST - 1)] * (LAST - 1)
    assert [r["stopgap"] for r in json.loads(read("retakes"))["retakes"]] == ["de"] * len(FIGURES)
    figures = json.loads(read("manifest"))["figures"]
    assert [f["stopgap"]["changes"] for f in figures] == [SHOWN] * len(FIGURES)


with tempfile.TemporaryDirectory() as data:
    settings = {"ADMIN_NAME": "admin", "ADMIN_PASSWORD": "a long password", "PORT": PORT, "DATA": data}
    server = subprocess.Popen(
        [sys.argv[1]], env=os.environ | settings, stdout=subprocess.PIPE, stderr=subprocess.DEVNULL
    )
    try:
        assert server.stdout.readline(), "the server didn't start"
        set_up()
        check_reads()
    finally:
        server.kill()
        server.wait()
