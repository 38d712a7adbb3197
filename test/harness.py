"""Starts the built server and calls it, for the scripts here and in slow/."""
import http.client
import json
import math
import os
import subprocess
import tempfile
import time

PNG = b"\x89PNG\r\n\x1a\n\0\0\0\rIHDR"
ADMIN = {"name": "admin", "password": "a long password"}
PORT = os.environ.get("PORT", "8091")


class Server:
    """Inside a `with`, it runs on new data, and its administrator is logged in.

    Changes are sent as the administrator, and so are reads if `signed_in_reads` is set. A request
    is printed if it takes more than `report_over` seconds, and fails after `timeout` of silence.
    """

    def __init__(self, program, log=os.devnull, signed_in_reads=False, report_over=math.inf, timeout=60):
        self.program = program
        self.log = log
        self.signed_in_reads = signed_in_reads
        self.report_over = report_over
        self.timeout = timeout
        self.process = self.token = None

    def __enter__(self):
        self.data = tempfile.TemporaryDirectory()
        try:
            self.start()
            self.token = self.call("POST", "/login", ADMIN)["token"]
        except BaseException:
            self.__exit__()
            raise
        return self

    def __exit__(self, *_):
        if self.process:
            self.kill()
        self.data.cleanup()

    def start(self):
        settings = {
            "ADMIN_NAME": ADMIN["name"],
            "ADMIN_PASSWORD": ADMIN["password"],
            "PORT": PORT,
            "DATA": self.data.name,
        }
        with open(self.log, "a") as log:
            self.process = subprocess.Popen(
                [self.program], env=os.environ | settings, stdout=subprocess.PIPE, stderr=log
            )
        assert self.process.stdout.readline(), "the server didn't start"

    def kill(self):
        self.process.kill()
        self.process.wait()

    def stop(self):
        self.process.terminate()
        assert self.process.wait(30) == 0, "the server didn't stop cleanly"

    def send(self, method, path, body=None, status=200):
        """Returns the reply, which has to have this status, and its bytes. A dict is sent as JSON."""
        headers = {}
        if self.token and (method != "GET" or self.signed_in_reads):
            headers["authorization"] = f"Bearer {self.token}"
        if isinstance(body, dict):
            body, headers["content-type"] = json.dumps(body), "application/json"
        connection = http.client.HTTPConnection("127.0.0.1", PORT, timeout=self.timeout)
        began = time.monotonic()
        connection.request(method, path, body, headers)
        reply = connection.getresponse()
        content = reply.read()
        connection.close()
        if (took := time.monotonic() - began) > self.report_over:
            print(f"{took:5.1f} s  {method} {path[:60]}", flush=True)
        assert reply.status == status, (method, path[:80], reply.status, content[:200])
        return reply, content

    def call(self, method, path, body=None, status=200):
        """Like `send`, but returns just the reply's JSON, or else its bytes."""
        reply, content = self.send(method, path, body, status)
        return json.loads(content) if "json" in reply.getheader("content-type", "") else content
