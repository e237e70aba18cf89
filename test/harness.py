# Runs the built server for the scripts, and sends it requests. It needs the program's path in PROGRAM
# and a free port in PORT.
import http.client
import json
import os
import socket
import subprocess
import time

PORT = int(os.environ["PORT"])
LOGIN = {"name": "boss", "password": "a long password"}


class Server:
    """Runs for the length of a `with` block. `token` is the admin's, and outlasts a restart."""

    def __init__(self, **settings):
        admin = {"ADMIN_NAME": LOGIN["name"], "ADMIN_PASSWORD": LOGIN["password"]}
        self.settings = {**os.environ, **admin, **settings}

    def __enter__(self):
        self.start()
        try:
            self.token = Client().call(200, "POST", "/login", LOGIN)["token"]
        except BaseException:
            self.kill()
            raise
        return self

    def __exit__(self, *_):
        self.kill()

    def start(self):
        with open("server.log", "a") as log:
            self.process = subprocess.Popen([os.environ["PROGRAM"]], env=self.settings, stdout=log, stderr=log)
        while self.process.poll() is None:
            try:
                socket.create_connection(("127.0.0.1", PORT)).close()
                return
            except ConnectionRefusedError:
                time.sleep(0.05)
        raise AssertionError("the server didn't start")

    def kill(self):
        self.process.kill()
        self.process.wait()

    def kill_and_restart(self):
        self.kill()
        self.start()

    def stop(self):
        """Asks it to stop, and returns its exit code."""
        self.process.terminate()
        return self.process.wait(timeout=60)


class Client:
    def __init__(self, token="", if_match=""):
        self.connection = http.client.HTTPConnection("127.0.0.1", PORT, timeout=120)
        self.headers = {"Content-Type": "application/json"}
        if token:
            self.headers["Authorization"] = f"Bearer {token}"
        if if_match:
            self.headers["If-Match"] = if_match

    def send(self, method, path, body=None):
        self.connection.request(method, path, body and json.dumps(body).encode(), self.headers)
        response = self.connection.getresponse()
        self.etag = response.getheader("ETag")
        return response.status, response.read()

    def call(self, expected, method, path, body=None):
        status, text = self.send(method, path, body)
        assert status == expected, (method, path, status, text[:300])
        return json.loads(text) if text else None

    def each_item(self, path, limit):
        """Yields every item of a list, from pages of this size."""
        cursor = ""
        while cursor is not None:
            page = self.call(200, "GET", f"{path}?limit={limit}&from={cursor}")
            yield from page["items"]
            cursor = page["next"]


def timed(token, status, method, path, body=None, if_match=""):
    began = time.monotonic()
    reply = Client(token, if_match).call(status, method, path, body)
    print(f"{time.monotonic() - began:6.2f} s  {method} {path}", flush=True)
    return reply
