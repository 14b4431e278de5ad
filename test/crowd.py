#!/usr/bin/env python3
"""Runs feeds that spill all the time, while other commands keep sweeping the folder.

Each transaction makes a new spill file, and some of the sweeps meet one as it's being made.
"""
import os
import subprocess
import time
from concurrent.futures import ThreadPoolExecutor

PROGRAM = os.environ["PROGRAM"]
COMMITS = 2000
SECONDS = 10


def command(*words, script=None):
    return subprocess.run(
        [PROGRAM, "db", *words], input=script, check=True, stdout=subprocess.PIPE
    ).stdout


def repeat(words, expected, deadline):
    while time.monotonic() < deadline:
        assert command(*words) == expected, words


def main():
    command("init")
    for name in ["search", "audit", "billing"]:
        command("subscribe", name)
    script = "".join(f"w: begin\nw: put key {n:0100}\nw: commit\n" for n in range(COMMITS))
    command("run", script=script.encode())

    spilling_feed = (["--spill-bytes", "50", "feed", "search"], command("feed", "search"))
    jobs = [
        spilling_feed,
        spilling_feed,
        (["ack", "audit", str(COMMITS)], b""),
        (["ack", "billing", str(COMMITS)], b""),
        (["checkpoint"], b""),
    ]
    deadline = time.monotonic() + SECONDS
    with ThreadPoolExecutor(len(jobs)) as pool:
        for job in [pool.submit(repeat, *job, deadline) for job in jobs]:
            job.result()


main()
