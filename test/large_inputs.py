# The largest names, template and find that the server takes. FRAGMENTS says how many finds to record.
import os

from harness import Client

FRAGMENTS = int(os.environ.get("FRAGMENTS", 4_800))
IS_FULL = FRAGMENTS == 500_000
WRITERS = 16


def longest(kind, number):
    """Returns a name of 64 bytes, which differs from the others only at its end."""
    return f"{kind}-{number:06}".rjust(64, "x")


AGES = [longest("age", i) for i in range(12)]
ZONES = [longest("zone", i) for i in range(32)]
STAGES = [
    {"name": longest("stage", i), "youngest": AGES[i % 12], "oldest": AGES[i % 12]} for i in range(16)
]
BONES = [longest("bone", i) for i in range(400)]


def template(midline):
    bone = {"left": 1, "right": 1, "midline": midline, "zones": ZONES, "stages": STAGES}
    return {"ages": AGES, "bones": [{"name": name, **bone} for name in BONES]}


def find(i):
    """Returns a whole left bone. Each 4,800 in a row are one side of an animal of each age."""
    return {
        "species": "beast", "square": "A1000", "depth_cm": 5, "side": "left", "zones": ZONES,
        "bone": BONES[i % 400], "stage": STAGES[i // 400 % 12]["name"],
    }


def start_recording(pool, token, make_find):
    """Has a pool of WRITERS record every find in the dig "pit". The result's `get` waits for them."""
    return pool.starmap_async(record_share, [(token, make_find, writer) for writer in range(WRITERS)])


def record_share(token, make_find, writer):
    client = Client(token)
    for i in range(writer, FRAGMENTS, WRITERS):
        client.call(201, "POST", "/digs/pit/fragments", {"label": longest("hc", i), **make_find(i)})
