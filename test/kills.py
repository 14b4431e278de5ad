#!/usr/bin/env python3
"""Kills the built program's writer and followers again and again, while new subscribers join
and some change their prefixes or are restored from a backup.

Every transaction moves money between two accounts, so a replica whose balances don't add up to 0
has seen part of one. In the end each replica has to equal the table, under its prefixes.
"""
import copy
import json
import os
import random
import subprocess
import threading
import time

PROGRAM = os.environ["PROGRAM"]
SESSIONS = 4
ROUNDS = 15


def command(*words):
    return subprocess.run([PROGRAM, "db", *words], check=True, stdout=subprocess.PIPE).stdout


def start(*words, **options):
    return subprocess.Popen([PROGRAM, "db", *words], stdout=subprocess.PIPE, **options)


def messages(lines):
    # A kill may cut the last line short.
    return (json.loads(line) for line in lines if line.endswith(b"\n"))


def under(prefixes, table):
    return {key: value for key, value in table.items() if key.startswith(tuple(prefixes or [""]))}


class Replica:
    def __init__(self):
        self.table, self.position, self.revision, self.prefixes = {}, None, 0, []

    def acknowledge(self, name):
        if self.position is not None:
            command("ack", name, str(self.position), str(self.revision))

    def read(self, lines, on_position=lambda position: None):
        for message in messages(lines):
            kind = message["type"]
            if kind in ("snapshot_begin", "begin", "watch_begin"):
                begun, pending = message, []
            elif kind in ("row", "change", "drop"):
                pending.append(message)
            elif kind == "snapshot_end":
                self.table = {row["key"]: row["value"] for row in pending}
            elif kind == "watch_end":
                assert message["revision"] == self.revision + 1, message
                assert message["position"] >= self.position, message
                self.revision, self.prefixes = message["revision"], begun["prefixes"]
                for row in pending:
                    assert (row["key"] in self.table) == (row["type"] == "drop"), row
                    if row["type"] == "drop":
                        del self.table[row["key"]]
                    else:
                        self.table[row["key"]] = row["value"]
            elif kind == "progress":
                assert self.prefixes and message["position"] > self.position, message
            else:
                assert message["position"] > self.position, message
                assert self.prefixes or message["position"] == self.position + 1, message
                for change in pending:
                    assert self.table.get(change["key"]) == change["before"], change
                    self.table[change["key"]] = change["after"]

            if kind in ("snapshot_end", "commit", "watch_end", "progress"):
                assert self.table == under(self.prefixes, self.table), self.table
                assert sum(map(int, self.table.values())) == 0, self.table
                self.position = message["position"]
                on_position(self.position)


def steps_of(session, rng):
    while True:
        amount = rng.randrange(1000)
        yield from ["begin", f"put {session}-from {-amount}", "savepoint mark"]
        yield from [f"put {session}-never 1"] * rng.choice([0, 1, 30])
        yield from ["rollback to mark", f"put {session}-to {amount}"]
        yield from rng.choice([["commit"], ["commit"], [f"put {session}-never 1", "rollback"]])


def send_steps(writer, rng):
    sessions = [(f"s{n}", steps_of(f"s{n}", rng)) for n in range(SESSIONS)]
    try:
        while True:
            for name, steps in rng.choices(sessions, k=50):
                writer.stdin.write(f"{name}: {next(steps)}\n".encode())
            time.sleep(0.002)
    except BrokenPipeError:
        pass


def collect(writer, replies):
    for reply in messages(writer.stdout):
        replies.append(reply)


def follow(name, replica, follower):
    def acknowledge(position):
        if position % 20 == 0:
            replica.acknowledge(name)

    replica.read(follower.stdout, acknowledge)


def main():
    thread_failures = []
    threading.excepthook = thread_failures.append
    rng = random.Random(1)
    command("init", "--segment-bytes", "4096")
    replicas, replies, watches = {}, [], {"chooser0": [], "chooser1": []}
    for name in watches:
        command("subscribe", name)
        replicas[name] = Replica()

    # `keeper` stays at the backup's position, and so holds the log that `restored` goes back over.
    for name in ["restored", "keeper"]:
        command("subscribe", name)
    replicas["restored"] = Replica()
    replicas["restored"].read(command("feed", "restored").splitlines(True))

    for round_number in range(ROUNDS):
        writer = start("run", stdin=subprocess.PIPE, bufsize=0)
        processes = [writer]
        threads = [
            threading.Thread(target=send_steps, args=(writer, random.Random(round_number))),
            threading.Thread(target=collect, args=(writer, replies)),
        ]
        try:
            for thread in threads:
                thread.start()

            # However slow the machine, let this writer get going.
            earlier_replies, deadline = len(replies), time.monotonic() + 60
            while len(replies) < earlier_replies + 10:
                assert time.monotonic() < deadline, "the writer doesn't reply"
                time.sleep(0.01)

            if round_number % 5 == 0:
                command("subscribe", f"team{round_number}")
                replicas[f"team{round_number}"] = Replica()

            if round_number % 3 == 1:
                backup = copy.deepcopy(replicas["restored"])
                backup.acknowledge("keeper")
            elif round_number % 3 == 2:
                replicas["restored"].acknowledge("restored")
                command("rewind", "restored", str(backup.position))
                replicas["restored"] = backup

            for name, replica in replicas.items():
                replica.acknowledge(name)
                processes.append(start("--spill-bytes", "100", "feed", name, "--follow"))
                threads.append(threading.Thread(target=follow, args=(name, replica, processes[-1])))
                threads[-1].start()

            for name in rng.choices(list(watches), k=4):
                time.sleep(rng.uniform(0.025, 0.075))
                watches[name].append([f"s{n}-" for n in range(SESSIONS) if rng.random() < 0.4])
                command("watch", name, *watches[name][-1])
        finally:
            for process in processes:
                process.kill()

        for thread in threads:
            thread.join()
        assert not thread_failures, thread_failures
        assert all(process.wait() == -9 for process in processes), "one ended before its kill"

    command("run", os.devnull)
    truth = Replica()
    truth.read(command("table").splitlines(True))
    assert all(reply["type"] != "refused" for reply in replies)
    reported = [reply["position"] for reply in replies if reply["type"] == "committed"]
    assert reported and reported[-1] <= truth.position
    assert all(a < b for a, b in zip(reported, reported[1:])), "a reported commit was lost"

    for name, replica in replicas.items():
        replica.acknowledge(name)
        replica.read(command("feed", name).splitlines(True))
        choices = watches.get(name, [])
        expected = under(choices[-1] if choices else [], truth.table)
        assert (replica.position, replica.table) == (truth.position, expected), name
        assert replica.revision == len(choices), name
        replica.acknowledge(name)

    command("unsubscribe", "keeper")
    command("checkpoint")
    assert sum(name.startswith("log-") for name in os.listdir("db")) <= 1
    print(f"{truth.position} commits survived {ROUNDS} kills")


main()
