#!/usr/bin/env python3
# Runs README.md's examples in order. Every request has to succeed, and each reply that the page shows
# has to be among those that they print.
import json
import os
import pathlib
import re
import shutil
import subprocess

from harness import PORT, Server

README = (pathlib.Path(__file__).parent.parent / "README.md").read_text()
STOP_AT_A_REFUSAL = 'set -e; curl() { command curl --noproxy "*" --fail-with-body "$@"; }\n'


def blocks(language):
    return re.findall(f"^```{language}\n(.*?)^```", README, re.DOTALL | re.MULTILINE)


def has_recent_curl():
    if not shutil.which("curl"):
        return False
    version = subprocess.check_output(["curl", "--version"], text=True).split()[1]
    return [int(part) for part in version.split(".")[:2]] >= [7, 84]


def main():
    if not has_recent_curl():
        pathlib.Path(os.environ["SKIP_FILE"]).write_text("the examples need curl 7.84 or later")
        return

    script = STOP_AT_A_REFUSAL + "".join(blocks("sh")).replace(":8080", f":{PORT}")
    with Server():
        ran = subprocess.run(["sh", "-c", script], stdout=subprocess.PIPE, text=True, timeout=120)
    assert ran.returncode == 0, ran.stdout

    replies = [json.loads(line) for line in ran.stdout.splitlines() if line]
    shown = [json.loads(block) for block in blocks("json")]
    assert shown and all(reply in replies for reply in shown), ran.stdout


if __name__ == "__main__":
    main()
