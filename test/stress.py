#!/usr/bin/env python3
"""Runs real readers beside publishers, rollbacks and cleanups that are killed at random."""
import os, random, subprocess, threading, time
from concurrent.futures import ThreadPoolExecutor

from helpers import FERRY, ferry

FILES = 12
# Prints the boat that each file names, before and after a pause.
READER = 'for _ in 1 2; do tail -qn1 "$FERRY_TIMETABLE"/sailings/* | cut -d, -f2; sleep 0.05; done'


def write_drop(boat):
    os.makedirs(f"{boat}/sailings")
    with open(f"{boat}/fleet.csv", "w") as file:
        file.write(f"boat,starts_at\n{boat},Aith\n")
    for day in range(1, FILES + 1):
        with open(f"{boat}/sailings/{day}.csv", "w") as file:
            file.write("sailing,boat,date,from,departs,to,arrives\n")
            file.write(f"N,{boat},2027-03-{day:02},Aith,23:30,Aith,00:40+1\n")


def read():
    outcome = ferry(0, "read", "store", "sh", "-c", READER)
    seen = outcome.stdout.split()
    assert not outcome.stderr, outcome
    assert len(seen) == 2 * FILES and len(set(seen)) == 1, outcome
    return seen[0]


def change(*arguments):
    process = subprocess.Popen([FERRY, *arguments], stdout=subprocess.DEVNULL, stderr=subprocess.PIPE)
    if random.random() < 0.4:
        time.sleep(random.random() * 0.02)
        process.kill()
    errors = process.communicate(timeout=60)[1]
    assert process.returncode in (0, -9) or b"nothing to go back to" in errors, errors


def repeat(step, pause):
    while not finished.is_set():
        step()
        time.sleep(pause)


boats = [f"boat{number}" for number in range(5)]
for boat in boats:
    write_drop(boat)
ferry(0, "publish", "store", boats[0])

finished = threading.Event()
with ThreadPoolExecutor(8) as pool:
    jobs = [pool.submit(repeat, read, 0) for _ in range(4)]
    jobs.append(pool.submit(repeat, lambda: change("cleanup", "store"), 0.01))
    jobs.append(pool.submit(repeat, lambda: change("rollback", "store"), 0.1))
    try:
        for _ in range(300):
            change("publish", "store", random.choice(boats), "--approve-all")
    finally:
        finished.set()
    for job in jobs:
        job.result()

# Whatever the kills left behind, one publish and one cleanup put it right.
ferry(0, "publish", "store", boats[1], "--approve-all")
ferry(0, "cleanup", "store")
assert read() == boats[1]
assert sorted(os.listdir("store")) == ["current", "generations"]
names = sorted(os.listdir("store/generations"))
kept = [name for name in names if not name.startswith(".")]
assert len(kept) <= 3 and names == [f".record-{name}" for name in kept] + kept, names
