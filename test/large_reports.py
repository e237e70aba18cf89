#!/usr/bin/env python3
# Keeps reports in which every fragment is evidence, while a volunteer goes on working. With
# FRAGMENTS at 500,000, one is just under the size that can be kept, and another is over it.
import json
import multiprocessing
import time

from largest import AGES, FRAGMENTS, LOGIN, MAX_FRAGMENTS, STAGES, WRITERS, Client, longest, start, timed

BONE, ZONE = longest("bone", 0), longest("zone", 0)
TEMPLATE = {"ages": AGES, "bones": [{"name": BONE, "left": 1, "zones": [ZONE], "stages": STAGES[:12]}]}
SPECIES = FRAGMENTS // 80
IN_FIRST_SQUARE = SPECIES * 96 // 100


def find(i):
    """Returns the same zone of another animal. Each species has some of every age."""
    species = i % SPECIES
    return {
        "species": longest("kind", species), "square": "A1" if species < IN_FIRST_SQUARE else "A2",
        "depth_cm": 5, "bone": BONE, "side": "left", "zones": [ZONE],
        "stage": STAGES[i // SPECIES % 12]["name"],
    }


def record_share(token, writer):
    client = Client(token)
    for i in range(writer, FRAGMENTS, WRITERS):
        client.call(201, "POST", "/digs/pit/fragments", {"label": longest("hc", i), **find(i)})


def keep_while_correcting(token, pool, name):
    """Returns the report. Each correction leaves the record as it was."""
    asked = {"name": name, "selection": name}
    keeping = pool.apply_async(timed, (token, 201, "POST", "/digs/pit/reports", asked))
    client, waits = Client(token), []
    while not waits or not keeping.ready():
        began = time.monotonic()
        client.call(200, "PUT", f"/digs/pit/fragments/{longest('hc', 0)}", find(0))
        waits.append(time.monotonic() - began)
    print(f"{max(waits):6.2f} s  the slowest of {len(waits)} corrections meanwhile", flush=True)
    return keeping.get()


def count_items(client, path):
    found, cursor = 0, ""
    while cursor is not None:
        page = client.call(200, "GET", f"{path}?limit=1000&from={cursor}")
        found, cursor = found + len(page["items"]), page["next"]
    return found


def main():
    server = start()
    try:
        token = Client().call(200, "POST", "/login", LOGIN)["token"]
        client = Client(token)
        client.call(201, "POST", "/digs", {"name": "pit"})
        for name, to in [("most", "A1"), ("all", "A2")]:
            client.call(201, "POST", "/digs/pit/selections", {"name": name, "areas": [{"from": "A1", "to": to}]})
        for species in range(SPECIES):
            client.call(201, "PUT", f"/templates/{longest('kind', species)}", TEMPLATE)
        with multiprocessing.Pool(WRITERS) as pool:
            pool.starmap(record_share, [(token, writer) for writer in range(WRITERS)])
            report = keep_while_correcting(token, pool, "most")

        size = len(json.dumps(report["count"], separators=(",", ":")))
        print(f"its count has {size} bytes", flush=True)
        assert report["count"]["animals"] == IN_FIRST_SQUARE * 80
        if FRAGMENTS == MAX_FRAGMENTS:
            assert size > 58_000_000
            refused = timed(token, 413, "POST", "/digs/pit/reports", {"name": "all", "selection": "all"})
            assert refused["error"] == "report_too_large"

        server.kill()
        server.wait()
        server = start()
        path = "/digs/pit/reports"
        assert [item["name"] for item in timed(token, 200, "GET", path)["items"]] == ["most"]
        assert timed(token, 200, "GET", f"{path}/most") == report
        timed(token, 200, "GET", f"{path}/most/templates/{longest('kind', 0)}")
        assert timed(token, 200, "GET", f"{path}/most/changes")["items"] == []
        client, kinds = Client(token), [longest("kind", species) for species in range(SPECIES)]
        for kind in kinds:
            client.call(200, "PUT", f"/templates/{kind}", {**TEMPLATE, "bones": [{**TEMPLATE["bones"][0], "left": 2}]})
        assert timed(token, 200, "GET", f"{path}/most/changes")["revised"] == kinds[:IN_FIRST_SQUARE]
        assert count_items(Client(token), f"{path}/most/fragments") == IN_FIRST_SQUARE * 80
    finally:
        server.kill()


if __name__ == "__main__":
    main()
