#!/usr/bin/env python3
# Sends the largest inputs through the built server, kills it, and checks that the count survives.
import multiprocessing
import time

from harness import Client, Server, timed
from large_inputs import FRAGMENTS, IS_FULL, WRITERS, find, longest, start_recording, template


def check_count(token):
    # The first bone is the commonest at each age, and every one of them is another animal.
    expected = (FRAGMENTS + 399) // 400
    count = timed(token, 200, "GET", "/digs/pit/selections/all/count")
    assert (count["animals"], count["fragment_count"]) == (expected, FRAGMENTS), count["animals"]
    assert sum(len(group["fragments"]) for group in count["species"][0]["evidence"]) == expected


def check_many_species(token):
    """Together, these templates take more memory than one request may."""
    client = Client(token)
    client.call(201, "POST", "/digs", {"name": "zoo"})
    client.call(201, "POST", "/digs/zoo/selections", {"name": "all", "areas": [{"from": "A1000"}]})
    kinds = [f"kind-{i}" for i in range(150)]
    for kind in kinds:
        client.call(201, "PUT", f"/templates/{kind}", template(midline=0))
        client.call(201, "POST", "/digs/zoo/fragments", {**find(0), "label": kind, "species": kind})
    assert timed(token, 200, "GET", "/digs/zoo/selections/all/count")["animals"] == len(kinds)
    report = timed(token, 201, "POST", "/digs/zoo/reports", {"name": "all", "selection": "all"})
    assert report["count"]["animals"] == len(kinds)
    for kind in kinds:
        client.call(204, "DELETE", f"/digs/zoo/fragments/{kind}")
    timed(token, 200, "PUT", "/templates/kind-0", template(midline=1))
    assert timed(token, 200, "GET", "/digs/zoo/reports/all/templates/kind-0") == template(midline=0)
    edited = kinds if IS_FULL else kinds[:3]
    for kind in edited[1:]:
        client.call(200, "PUT", f"/templates/{kind}", template(midline=1))
    assert timed(token, 200, "GET", "/digs/zoo/reports/all/changes")["revised"] == sorted(edited)


def check_reports(token, i):
    """Returns a report of the whole dig. The find numbered i is then removed and recorded again."""
    path = "/digs/pit/reports"
    report = timed(token, 201, "POST", path, {"name": "all", "selection": "all"})
    assert report["count"] == Client(token).call(200, "GET", "/digs/pit/selections/all/count")
    timed(token, 201, "POST", path, {"name": "empty", "selection": "empty"})
    assert len(timed(token, 200, "GET", f"{path}/all/fragments?limit=1000")["items"]) == 1_000
    assert timed(token, 200, "GET", f"{path}/empty/fragments")["items"] == []

    # Past records take none of the room for fragments, so this works on a full server too.
    label = longest("hc", i)
    Client(token).call(204, "DELETE", f"/digs/pit/fragments/{label}")
    Client(token).call(201, "POST", "/digs/pit/fragments", {"label": label, **find(i)})
    assert len(timed(token, 200, "GET", f"{path}/all/changes")["items"]) == 1
    assert len(timed(token, 200, "GET", f"/digs/pit/fragments/{label}/history")["items"]) == 3
    return report


def check_restores(token, i):
    """Removes the find numbered i, which has to be as it was recorded, and puts it back."""
    client, label = Client(token), longest("hc", i)
    path, spare = f"/digs/pit/fragments/{label}", "/digs/annex/fragments/spare"
    client.call(201, "POST", "/digs/pit/reports", {"name": "before-restores", "selection": "all"})
    client.call(204, "DELETE", path)

    # Even a full server has room for one now, so another dig gets a record to restore at the end.
    client.call(201, "POST", "/digs", {"name": "annex"})
    client.call(201, "POST", "/digs/annex/fragments", {"label": "spare", **find(0)})
    client.call(204, "DELETE", spare)

    client.call(201, "POST", "/digs/pit/fragments", {"label": label, **find(i)})
    assert timed(token, 409, "POST", f"{path}/restore", {"version": 1})["error"] == "label_taken"
    client.call(204, "DELETE", path)

    # The first of these takes the last room on a full server, and the second needs none.
    for _ in range(2):
        timed(token, 200, "POST", f"{path}/restore", {"version": 1})
    assert timed(token, 200, "GET", "/digs/pit/reports/before-restores/changes")["items"] == []

    timed(token, 409 if IS_FULL else 200, "POST", f"{spare}/restore", {"version": 1})
    assert len(client.call(200, "GET", f"{spare}/history")["items"]) == (2 if IS_FULL else 3)


def main():
    with Server() as server:
        token = server.token
        check_many_species(token)
        timed(token, 201, "PUT", "/templates/beast", template(midline=0))
        assert timed(token, 200, "GET", "/templates/beast") == template(midline=0)
        timed(token, 201, "POST", "/digs", {"name": "pit"})

        # Only the last area has any fragments.
        depths = {"min_depth_cm": -1_000_000, "max_depth_cm": 1_000_000}
        areas = [{"from": f"A{row}", "to": f"ZZZ{row}", **depths} for row in range(1, 1_001)]
        path = "/digs/pit/selections"
        timed(token, 201, "POST", path, {"name": "rows", "areas": areas})
        timed(token, 201, "POST", path, {"name": "empty", "areas": areas[:-1]})
        timed(token, 201, "POST", path, {"name": "all", "combines": ["rows"] * 1_000})
        timed(token, 422, "POST", path, {"name": "over", "combines": ["rows"], "areas": [{"from": "A0"}]})

        began = time.monotonic()
        with multiprocessing.Pool(WRITERS) as pool:
            writing = start_recording(pool, token, find)
            counts = []
            while not writing.ready():
                counts.append(Client(token).call(200, "GET", f"{path}/all/count")["animals"])
                writing.wait(FRAGMENTS / 20_000)
            writing.get()
            assert counts == sorted(counts), "a find lowered the count"
        print(f"{time.monotonic() - began:6.2f} s  recording {FRAGMENTS} fragments", flush=True)
        if IS_FULL:
            timed(token, 409, "POST", "/digs/pit/fragments", {"label": "one-more", **find(0)})

        check_count(token)
        assert len(timed(token, 200, "GET", "/digs/pit/fragments?limit=1000")["items"]) > 0
        assert timed(token, 200, "GET", f"{path}/empty/fragments")["items"] == []
        report = check_reports(token, FRAGMENTS - 1)
        check_restores(token, FRAGMENTS - 2)

        # Every bone changes, and then every bone loses something.
        timed(token, 200, "PUT", "/templates/beast", template(midline=1_000))
        reader = Client(token)
        reader.call(200, "GET", "/templates/beast")
        timed(token, 200, "PUT", "/templates/beast", template(midline=0), if_match=reader.etag)

        server.kill_and_restart()
        timed(token, 412, "PUT", "/templates/beast", template(midline=1), if_match=reader.etag)
        check_count(token)
        assert timed(token, 200, "GET", "/digs/pit/reports/all") == report
        assert server.stop() == 0


if __name__ == "__main__":
    main()
