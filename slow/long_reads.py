#!/usr/bin/env python3
"""Asks for retake lists and manifests that take about 250 ms, the usual limit on a request's CPU.

A read that ends just at its limit can be refused, so this adds and removes pictures to stay there.
It takes over a minute. Run `stet build`, and then `slow/long_reads.py tmp/main`.
"""
import json
import os
import subprocess
import sys
import tempfile
import time
import urllib.request

PNG = b"\x89PNG\r\n\x1a\n\0\0\0\rIHDR"
PORT = os.environ.get("PORT", "8091")
EDITION = "/releases/1/languages/de"
IDS = [f"message-{n}".ljust(150, "x") for n in range(50_000)]
headers = {}


def call(method, path, body=None):
    """Raises an HTTPError for any refusal."""
    request = urllib.request.Request(f"http://127.0.0.1:{PORT}{path}", body, headers, method=method)
    if isinstance(body, dict):
        request.data = json.dumps(body).encode()
        request.add_header("content-type", "application/json")
    with urllib.request.urlopen(request, timeout=60) as reply:
        return reply.read()


def set_up():
    login = call("POST", "/login", {"name": "admin", "password": "a long password"})
    headers["authorization"] = f"Bearer {json.loads(login)['token']}"
    call("POST", "/languages", {"tag": "de", "name": "Deutsch"})
    call("PUT", "/languages/de/team/admin")
    call("POST", "/releases", {"name": "1"})
    pages = {f"page-{p}": [f"f{(p + n) % 5_000}" for n in range(40)] for p in range(5_000)}
    call("PUT", "/releases/1/pages", {"pages": pages})
    call("PUT", f"{EDITION}/messages", {"messages": {id: "x" * 170 for id in IDS}})


def read_near_the_limit():
    pictures = 0
    for listing in ["retakes", "manifest"] * 200:
        began = time.monotonic()
        call("GET", f"{EDITION}/{listing}")
        is_short = time.monotonic() - began < 0.256
        for _ in range(8):
            if is_short:
                query = "&".join(f"message={IDS[(pictures + n * 241) % len(IDS)]}" for n in range(200))
                call("PUT", f"{EDITION}/pictures/f{pictures}?{query}", PNG)
                pictures += 1
            elif pictures > 0:
                pictures -= 1
                call("DELETE", f"{EDITION}/pictures/f{pictures}")


with tempfile.TemporaryDirectory() as data:
    settings = {"ADMIN_NAME": "admin", "ADMIN_PASSWORD": "a long password", "PORT": PORT, "DATA": data}
    server = subprocess.Popen(
        [sys.argv[1]], env=os.environ | settings, stdout=subprocess.PIPE, stderr=subprocess.DEVNULL
    )
    try:
        assert server.stdout.readline(), "the server didn't start"
        set_up()
        read_near_the_limit()
    finally:
        server.kill()
        server.wait()
