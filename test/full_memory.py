#!/usr/bin/env python3
# Fills a small server with finds. A removal adds to the history, but has to work even then.
import itertools

from harness import Client, Server
from large_inputs import find, template

# The store rewrites its log a minute after it starts. If this server is nearly full just then, it hasn't
# the memory to copy the template, and a write gets the 500 that README.md warns of. A restart with some
# 4,000 finds to go keeps that moment clear of the end, however long the first ones took.
RESTART_AT = 15_000


def main():
    with Server(STET_MEMORY="96M") as server:
        client = Client(server.token)
        client.call(201, "PUT", "/templates/beast", template(midline=0))
        client.call(201, "POST", "/digs", {"name": "pit"})
        joined = Client().call(200, "POST", "/join", {"name": "ann", "password": "ann password"})
        client.call(200, "PUT", f"/members/{joined['id']}/role", {"role": "volunteer"})

        ann = Client(joined["token"])
        for i in itertools.count():
            if i == RESTART_AT:
                server.kill_and_restart()
                ann = Client(joined["token"])
            status, _ = ann.send("POST", "/digs/pit/fragments", {"label": f"hc-{i}", **find(i)})
            if status != 201:
                break
        assert status == 507 and i > 100, (status, i)
        for i in range(100):
            ann.call(204, "DELETE", f"/digs/pit/fragments/hc-{i}")


if __name__ == "__main__":
    main()
