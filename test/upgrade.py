#!/usr/bin/env python3
# Opens data that was written by the last build that kept no history. There, ann recorded HC-1 to
# HC-4 at 10 cm, and then boss corrected HC-1 to 20 cm and removed HC-4.
import os
import zipfile

from largest import LOGIN, Client, start

OLD_DATA = os.path.join(os.path.dirname(__file__), "data", "before-history.zip")
FIND = {"species": "wolf", "square": "A1", "bone": "femur", "side": "left", "zones": ["head"]}
FRAGMENTS = "/digs/pit/fragments"
REPORT = "/digs/pit/reports/first"


def items(client, path):
    """Reads a list one item at a time."""
    found, cursor = [], ""
    while cursor is not None:
        page = client.call(200, "GET", f"{path}?limit=1&from={cursor}")
        found, cursor = found + page["items"], page["next"]
    return found


def first_entry(record):
    return {
        "version": 1, "action": "recorded", "by": record["recorded_by"], "by_name": "ann",
        "at": record["recorded_at"], "fragment": record,
    }


def main():
    os.umask(0o077)
    zipfile.ZipFile(OLD_DATA).extractall("data")
    server = start()
    try:
        token = Client().call(200, "POST", "/login", LOGIN)["token"]
        boss = Client(token)
        old = items(boss, FRAGMENTS)
        assert [record["depth_cm"] for record in old] == [20, 10, 10]
        template = boss.call(200, "GET", "/templates/wolf")
        report = boss.call(201, "POST", "/digs/pit/reports", {"name": "first", "selection": "all"})
        assert report["count"]["animals"] == 3

        corrected = boss.call(200, "PUT", f"{FRAGMENTS}/HC-1", {**FIND, "depth_cm": 30})
        boss.call(204, "DELETE", f"{FRAGMENTS}/HC-3")
        boss.call(200, "PUT", "/templates/wolf", {**template, "ages": ["grown"]})
        server.kill()
        server.wait()
        server = start()

        boss = Client(token)
        first, second = items(boss, f"{FRAGMENTS}/HC-1/history")
        assert first == first_entry(old[0])
        assert (second["version"], second["action"], second["by_name"]) == (2, "corrected", "boss")
        assert second["fragment"] == corrected and corrected["depth_cm"] == 30
        assert items(boss, f"{FRAGMENTS}/HC-2/history") == [first_entry(old[1])]
        assert [entry["fragment"] for entry in items(boss, f"{FRAGMENTS}/HC-3/history")] == [old[2], None]
        boss.call(404, "GET", f"{FRAGMENTS}/HC-4/history")

        assert boss.call(200, "GET", REPORT) == report
        assert items(boss, f"{REPORT}/fragments") == old
        assert boss.call(200, "GET", f"{REPORT}/templates/wolf") == template
        assert items(boss, f"{REPORT}/changes") == [
            {"label": "HC-1", "then": old[0], "now": corrected},
            {"label": "HC-3", "then": old[2], "now": None},
        ]
    finally:
        server.kill()


if __name__ == "__main__":
    main()
