#!/usr/bin/env python3
# Sends the largest inputs through the built server, kills it, and checks that the count survives.
# It needs the program's path in PROGRAM and a free port in PORT. FRAGMENTS says how many to record.
import http.client
import json
import multiprocessing
import os
import socket
import subprocess
import time

PORT = int(os.environ["PORT"])
FRAGMENTS = int(os.environ.get("FRAGMENTS", 4_800))
MAX_FRAGMENTS = 500_000
WRITERS = 16
LOGIN = {"name": "boss", "password": "a long password"}


def longest(kind, number):
    """Returns a name of 64 bytes, which differs from the others only at its end."""
    return f"{kind}-{number:06}".rjust(64, "x")


AGES = [longest("age", i) for i in range(12)]
ZONES = [longest("zone", i) for i in range(32)]
STAGES = [
    {"name": longest("stage", i), "youngest": AGES[i % 12], "oldest": AGES[i % 12]} for i in range(16)
]
BONES = [longest("bone", i) for i in range(400)]


def template(midline):
    bone = {"left": 1, "right": 1, "midline": midline, "zones": ZONES, "stages": STAGES}
    return {"ages": AGES, "bones": [{"name": name, **bone} for name in BONES]}


def find(i):
    """Returns a whole left bone. Each 4,800 in a row are one side of an animal of each age."""
    return {
        "species": "beast", "square": "A1000", "depth_cm": 5, "side": "left", "zones": ZONES,
        "bone": BONES[i % 400], "stage": STAGES[i // 400 % 12]["name"],
    }


class Client:
    def __init__(self, token="", if_match=""):
        self.connection = http.client.HTTPConnection("127.0.0.1", PORT, timeout=120)
        self.headers = {"Content-Type": "application/json"}
        if token:
            self.headers["Authorization"] = f"Bearer {token}"
        if if_match:
            self.headers["If-Match"] = if_match

    def send(self, method, path, body=None):
        self.connection.request(method, path, body and json.dumps(body).encode(), self.headers)
        response = self.connection.getresponse()
        self.etag = response.getheader("ETag")
        return response.status, response.read()

    def call(self, expected, method, path, body=None):
        status, text = self.send(method, path, body)
        assert status == expected, (method, path, status, text[:300])
        return json.loads(text) if text else None


def timed(token, status, method, path, body=None, if_match=""):
    began = time.monotonic()
    reply = Client(token, if_match).call(status, method, path, body)
    print(f"{time.monotonic() - began:6.2f} s  {method} {path}", flush=True)
    return reply


def start():
    settings = {**os.environ, "ADMIN_NAME": LOGIN["name"], "ADMIN_PASSWORD": LOGIN["password"]}
    with open("server.log", "a") as log:
        server = subprocess.Popen([os.environ["PROGRAM"]], env=settings, stdout=log, stderr=log)
    while server.poll() is None:
        try:
            socket.create_connection(("127.0.0.1", PORT)).close()
            return server
        except ConnectionRefusedError:
            time.sleep(0.05)
    raise AssertionError("the server didn't start")


def record_share(token, writer):
    client = Client(token)
    for i in range(writer, FRAGMENTS, WRITERS):
        client.call(201, "POST", "/digs/pit/fragments", {"label": longest("hc", i), **find(i)})


def check_count(token):
    # The first bone is the commonest at each age, and every one of them is another animal.
    expected = (FRAGMENTS + 399) // 400
    count = timed(token, 200, "GET", "/digs/pit/selections/all/count")
    assert (count["animals"], count["fragment_count"]) == (expected, FRAGMENTS), count["animals"]
    assert sum(len(group["fragments"]) for group in count["species"][0]["evidence"]) == expected


def check_many_species(token):
    """Together, these templates take more memory than one request may."""
    client = Client(token)
    client.call(201, "POST", "/digs", {"name": "zoo"})
    client.call(201, "POST", "/digs/zoo/selections", {"name": "all", "areas": [{"from": "A1000"}]})
    kinds = [f"kind-{i}" for i in range(150)]
    for kind in kinds:
        client.call(201, "PUT", f"/templates/{kind}", template(midline=0))
        client.call(201, "POST", "/digs/zoo/fragments", {**find(0), "label": kind, "species": kind})
    assert timed(token, 200, "GET", "/digs/zoo/selections/all/count")["animals"] == len(kinds)
    report = timed(token, 201, "POST", "/digs/zoo/reports", {"name": "all", "selection": "all"})
    assert report["count"]["animals"] == len(kinds)
    for kind in kinds:
        client.call(204, "DELETE", f"/digs/zoo/fragments/{kind}")
    timed(token, 200, "PUT", "/templates/kind-0", template(midline=1))
    assert timed(token, 200, "GET", "/digs/zoo/reports/all/templates/kind-0") == template(midline=0)
    revised = kinds if FRAGMENTS == MAX_FRAGMENTS else kinds[:3]
    for kind in revised[1:]:
        client.call(200, "PUT", f"/templates/{kind}", template(midline=1))
    assert timed(token, 200, "GET", "/digs/zoo/reports/all/changes")["revised"] == sorted(revised)


def check_reports(token):
    path = "/digs/pit/reports"
    report = timed(token, 201, "POST", path, {"name": "all", "selection": "all"})
    assert report["count"] == Client(token).call(200, "GET", "/digs/pit/selections/all/count")
    timed(token, 201, "POST", path, {"name": "empty", "selection": "empty"})
    assert len(timed(token, 200, "GET", f"{path}/all/fragments?limit=1000")["items"]) == 1_000
    assert timed(token, 200, "GET", f"{path}/empty/fragments")["items"] == []

    # Past records take none of the room for fragments, so this works on a full server too.
    label = longest("hc", FRAGMENTS - 1)
    Client(token).call(204, "DELETE", f"/digs/pit/fragments/{label}")
    Client(token).call(201, "POST", "/digs/pit/fragments", {"label": label, **find(FRAGMENTS - 1)})
    assert len(timed(token, 200, "GET", f"{path}/all/changes")["items"]) == 1
    assert len(timed(token, 200, "GET", f"/digs/pit/fragments/{label}/history")["items"]) == 3
    return report


def check_restores(token):
    """Puts back the record that check_reports removed, then one that needs no room, and one that does."""
    path = f"/digs/pit/fragments/{longest('hc', FRAGMENTS - 1)}"
    assert timed(token, 409, "POST", f"{path}/restore", {"version": 1})["error"] == "label_taken"
    Client(token).call(204, "DELETE", path)
    for _ in range(2):
        timed(token, 200, "POST", f"{path}/restore", {"version": 1})
    assert timed(token, 200, "GET", "/digs/pit/reports/all/changes")["items"] == []

    is_full = FRAGMENTS == MAX_FRAGMENTS
    path = "/digs/zoo/fragments/kind-0"
    timed(token, 409 if is_full else 200, "POST", f"{path}/restore", {"version": 1})
    assert len(Client(token).call(200, "GET", f"{path}/history")["items"]) == (2 if is_full else 3)


def main():
    server = start()
    try:
        token = Client().call(200, "POST", "/login", LOGIN)["token"]
        check_many_species(token)
        timed(token, 201, "PUT", "/templates/beast", template(midline=0))
        assert timed(token, 200, "GET", "/templates/beast") == template(midline=0)
        timed(token, 201, "POST", "/digs", {"name": "pit"})

        # Only the last area has any fragments.
        depths = {"min_depth_cm": -1_000_000, "max_depth_cm": 1_000_000}
        areas = [{"from": f"A{row}", "to": f"ZZZ{row}", **depths} for row in range(1, 1_001)]
        path = "/digs/pit/selections"
        timed(token, 201, "POST", path, {"name": "rows", "areas": areas})
        timed(token, 201, "POST", path, {"name": "empty", "areas": areas[:-1]})
        timed(token, 201, "POST", path, {"name": "all", "combines": ["rows"] * 1_000})
        timed(token, 422, "POST", path, {"name": "over", "combines": ["rows"], "areas": [{"from": "A0"}]})

        began = time.monotonic()
        with multiprocessing.Pool(WRITERS) as pool:
            writing = pool.starmap_async(record_share, [(token, writer) for writer in range(WRITERS)])
            counts = []
            while not writing.ready():
                counts.append(Client(token).call(200, "GET", f"{path}/all/count")["animals"])
                writing.wait(FRAGMENTS / 20_000)
            writing.get()
            assert counts == sorted(counts), "a find lowered the count"
        print(f"{time.monotonic() - began:6.2f} s  recording {FRAGMENTS} fragments", flush=True)
        if FRAGMENTS == MAX_FRAGMENTS:
            timed(token, 409, "POST", "/digs/pit/fragments", {"label": "one-more", **find(0)})

        check_count(token)
        assert len(timed(token, 200, "GET", "/digs/pit/fragments?limit=1000")["items"]) > 0
        assert timed(token, 200, "GET", f"{path}/empty/fragments")["items"] == []
        report = check_reports(token)
        check_restores(token)

        # Every bone changes, and then every bone loses something.
        timed(token, 200, "PUT", "/templates/beast", template(midline=1_000))
        reader = Client(token)
        reader.call(200, "GET", "/templates/beast")
        timed(token, 200, "PUT", "/templates/beast", template(midline=0), if_match=reader.etag)

        server.kill()
        server.wait()
        server = start()
        timed(token, 412, "PUT", "/templates/beast", template(midline=1), if_match=reader.etag)
        check_count(token)
        assert timed(token, 200, "GET", "/digs/pit/reports/all") == report
        server.terminate()
        assert server.wait(timeout=60) == 0
    finally:
        server.kill()


if __name__ == "__main__":
    main()
