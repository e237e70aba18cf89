#!/usr/bin/env python3
# Opens data that earlier builds wrote. On the last that kept no history, ann recorded HC-1 to HC-4
# at 10 cm, and then boss corrected HC-1 to 20 cm and removed HC-4. On the last that had no restores,
# boss went on to correct HC-1 to 30 cm, remove it, and use its label for a find at 40 cm.
#
# displaced-find.zip is other data, from the last build whose restores could replace another find. boss
# removed ann's femur, HC-1, and bob used its label for an atlas. boss then kept a report, restored the
# femur, and changed the template's `left` from 1 to 11.
import os
import tempfile
import zipfile

from harness import Client, Server

OLD_DATA = os.path.join(os.path.dirname(__file__), "data")
FIND = {"species": "wolf", "square": "A1", "bone": "femur", "side": "left", "zones": ["head"]}
FRAGMENTS = "/digs/pit/fragments"
REPORT = "/digs/pit/reports/first"


def items(client, path):
    """Reads a list one item at a time."""
    return list(client.each_item(path, limit=1))


def first_entry(record):
    return {
        "version": 1, "action": "recorded", "by": record["recorded_by"], "by_name": "ann",
        "at": record["recorded_at"], "fragment": record,
    }


def server_on(name):
    folder = tempfile.mkdtemp(dir=".")
    zipfile.ZipFile(os.path.join(OLD_DATA, name)).extractall(folder)
    return Server(DATA=folder)


def check_history_and_reports():
    with server_on("before-history.zip") as server:
        boss = Client(server.token)
        old = items(boss, FRAGMENTS)
        assert [record["depth_cm"] for record in old] == [20, 10, 10]
        template = boss.call(200, "GET", "/templates/wolf")
        report = boss.call(201, "POST", "/digs/pit/reports", {"name": "first", "selection": "all"})
        assert report["count"]["animals"] == 3

        corrected = boss.call(200, "PUT", f"{FRAGMENTS}/HC-1", {**FIND, "depth_cm": 30})
        boss.call(204, "DELETE", f"{FRAGMENTS}/HC-3")
        boss.call(200, "PUT", "/templates/wolf", {**template, "ages": ["grown"]})
        server.kill_and_restart()

        boss = Client(server.token)
        first, second = items(boss, f"{FRAGMENTS}/HC-1/history")
        assert first == first_entry(old[0])
        assert (second["version"], second["action"], second["by_name"]) == (2, "corrected", "boss")
        assert second["fragment"] == corrected and corrected["depth_cm"] == 30
        assert items(boss, f"{FRAGMENTS}/HC-2/history") == [first_entry(old[1])]
        assert [entry["fragment"] for entry in items(boss, f"{FRAGMENTS}/HC-3/history")] == [old[2], None]
        boss.call(404, "GET", f"{FRAGMENTS}/HC-4/history")

        assert boss.call(200, "GET", REPORT) == report
        assert items(boss, f"{REPORT}/fragments") == old
        assert boss.call(200, "GET", f"{REPORT}/templates/wolf") == template
        assert items(boss, f"{REPORT}/changes") == [
            {"label": "HC-1", "then": old[0], "now": corrected},
            {"label": "HC-3", "then": old[2], "now": None},
        ]


def check_restore(name, actions):
    """Removes HC-1, whose history has these actions, and puts back its first version."""
    with server_on(name) as server:
        boss = Client(server.token)
        old = items(boss, f"{FRAGMENTS}/HC-1/history")
        boss.call(204, "DELETE", f"{FRAGMENTS}/HC-1")
        restored = boss.call(200, "POST", f"{FRAGMENTS}/HC-1/restore", {"version": 1})
        assert old[0] == first_entry(restored) and restored["depth_cm"] == 20
        server.kill_and_restart()

        boss = Client(server.token)
        assert boss.call(200, "GET", f"{FRAGMENTS}/HC-1") == restored
        history = items(boss, f"{FRAGMENTS}/HC-1/history")
        assert history[:-2] == old
        assert [entry["action"] for entry in history] == actions + ["removed", "restored"]


def check_displaced_find():
    with server_on("displaced-find.zip") as server:
        boss = Client(server.token)
        path = f"{FRAGMENTS}/HC-1"
        history = items(boss, f"{path}/history")
        assert [entry["action"] for entry in history] == ["recorded", "removed", "recorded", "restored"]
        anns, bobs = history[0]["fragment"], history[2]["fragment"]
        assert (anns["bone"], bobs["bone"]) == ("femur", "atlas")
        assert boss.call(200, "GET", path) == anns and items(boss, f"{REPORT}/fragments") == [bobs]
        assert boss.call(200, "GET", f"{REPORT}/changes")["revised"] == ["wolf"]

        assert boss.call(409, "POST", f"{path}/restore", {"version": 3})["error"] == "label_taken"
        boss.call(204, "DELETE", path)
        assert boss.call(200, "POST", f"{path}/restore", {"version": 3}) == bobs

        template = boss.call(200, "GET", "/templates/wolf")
        curator = Client(server.token, if_match=boss.etag)
        for status in [200, 412]:
            curator.call(status, "PUT", "/templates/wolf", {**template, "ages": ["grown"]})


def main():
    os.umask(0o077)
    check_history_and_reports()
    check_restore("before-history.zip", ["recorded"])
    check_restore("before-restores.zip", ["recorded", "corrected", "removed", "recorded"])
    check_displaced_find()


if __name__ == "__main__":
    main()
