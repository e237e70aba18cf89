#!/usr/bin/env python3
# Keeps reports in which every fragment is evidence, while a volunteer goes on working. With
# FRAGMENTS at 500,000, one is just under the size that can be kept, and another is over it.
import json
import multiprocessing
import time

from harness import Client, Server, timed
from large_inputs import AGES, FRAGMENTS, IS_FULL, STAGES, WRITERS, longest, start_recording

BONE, ZONE = longest("bone", 0), longest("zone", 0)
TEMPLATE = {"ages": AGES, "bones": [{"name": BONE, "left": 1, "zones": [ZONE], "stages": STAGES[:12]}]}
SPECIES = FRAGMENTS // 80
IN_FIRST_SQUARE = SPECIES * 96 // 100


def find(i):
    """Returns the same zone of another animal. Each species has some of every age."""
    species = i % SPECIES
    return {
        "species": longest("kind", species), "square": "A1" if species < IN_FIRST_SQUARE else "A2",
        "depth_cm": 5, "bone": BONE, "side": "left", "zones": [ZONE],
        "stage": STAGES[i // SPECIES % 12]["name"],
    }


def keep_while_correcting(token, pool, name):
    """Returns the report. Each correction leaves the record as it was."""
    asked = {"name": name, "selection": name}
    keeping = pool.apply_async(timed, (token, 201, "POST", "/digs/pit/reports", asked))
    client, waits = Client(token), []
    while not waits or not keeping.ready():
        began = time.monotonic()
        client.call(200, "PUT", f"/digs/pit/fragments/{longest('hc', 0)}", find(0))
        waits.append(time.monotonic() - began)
    print(f"{max(waits):6.2f} s  the slowest of {len(waits)} corrections meanwhile", flush=True)
    return keeping.get()


def main():
    with Server() as server:
        token = server.token
        client = Client(token)
        client.call(201, "POST", "/digs", {"name": "pit"})
        for name, to in [("most", "A1"), ("all", "A2")]:
            client.call(201, "POST", "/digs/pit/selections", {"name": name, "areas": [{"from": "A1", "to": to}]})
        for species in range(SPECIES):
            client.call(201, "PUT", f"/templates/{longest('kind', species)}", TEMPLATE)
        with multiprocessing.Pool(WRITERS) as pool:
            start_recording(pool, token, find).get()
            report = keep_while_correcting(token, pool, "most")

        size = len(json.dumps(report["count"], separators=(",", ":")))
        print(f"its count has {size} bytes", flush=True)
        assert report["count"]["animals"] == IN_FIRST_SQUARE * 80
        if IS_FULL:
            assert size > 58_000_000
            refused = timed(token, 413, "POST", "/digs/pit/reports", {"name": "all", "selection": "all"})
            assert refused["error"] == "report_too_large"

        server.kill_and_restart()
        path = "/digs/pit/reports"
        assert [item["name"] for item in timed(token, 200, "GET", path)["items"]] == ["most"]
        assert timed(token, 200, "GET", f"{path}/most") == report
        timed(token, 200, "GET", f"{path}/most/templates/{longest('kind', 0)}")
        assert timed(token, 200, "GET", f"{path}/most/changes")["items"] == []
        client, kinds = Client(token), [longest("kind", species) for species in range(SPECIES)]
        for kind in kinds:
            client.call(200, "PUT", f"/templates/{kind}", {**TEMPLATE, "bones": [{**TEMPLATE["bones"][0], "left": 2}]})
        assert timed(token, 200, "GET", f"{path}/most/changes")["revised"] == kinds[:IN_FIRST_SQUARE]
        assert sum(1 for _ in client.each_item(f"{path}/most/fragments", limit=1_000)) == IN_FIRST_SQUARE * 80


if __name__ == "__main__":
    main()
