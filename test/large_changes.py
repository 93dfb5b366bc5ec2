#!/usr/bin/env python3
"""Compares and approves timetables of 365,000 sailings that all differ."""
import datetime, os

from helpers import ferry

COUNT = 365000


def write_drop(folder, boats, name_of, arrives):
    days = [datetime.date(2027, 1, 1) + datetime.timedelta(count) for count in range(COUNT // boats)]
    os.makedirs(f"{folder}/sailings", exist_ok=True)
    with open(f"{folder}/fleet.csv", "w") as file:
        file.write("boat,starts_at\n" + "".join(f"b{boat},Aith\n" for boat in range(boats)))
    with open(f"{folder}/sailings/all.csv", "w") as file:
        file.write("sailing,boat,date,from,departs,to,arrives\n")
        for boat in range(boats):
            file.writelines(f"{name_of(boat)},b{boat},{day},Aith,08:00,Aith,{arrives}\n" for day in days)


for boats, name_of, counts in [
    # Each is a group of its own.
    (1000, lambda boat: f"T{boat}", f"0 cancelled, {COUNT} changed, 0 added, 0 unchanged"),
    # All have one name and depart in the same minute, so they're one group.
    (COUNT, lambda boat: "T", f"{COUNT} cancelled, 0 changed, {COUNT} added, 0 unchanged"),
]:
    write_drop("old", boats, name_of, "09:00")
    write_drop("new", boats, name_of, "09:05")
    ferry(0, "publish", "store", "old", "--approve-all")
    *lines, last = ferry(0, "changes", "store", "new").stdout.splitlines()
    assert last == counts, last
    losses = [line for line in lines if not line.startswith("added ")]
    assert len(set(losses)) == COUNT
    assert ferry(1, "publish", "store", "new").stderr.splitlines()[:-2] == losses
    with open("list", "w") as file:
        file.write("\n".join(reversed(lines)))
    ferry(0, "publish", "store", "new", "--approved", "list")
