#!/usr/bin/env python3
"""Takes a year of a very large fleet, 365,000 sailings in 1,000 files, through each command."""
import datetime, os, subprocess

from helpers import ferry

BOATS = 100

os.makedirs("drop/sailings")
with open("drop/fleet.csv", "w") as file:
    file.write("boat,starts_at\n" + "".join(f"b{boat},Aith\n" for boat in range(BOATS)))
days = [datetime.date(2027, 1, 1) + datetime.timedelta(count) for count in range(365)]
for boat in range(BOATS):
    for trip in range(10):
        start, end = ("Brae", "Aith") if trip % 2 else ("Aith", "Brae")
        hour = 5 + 2 * trip
        arrival = "00:15+1" if hour == 23 else f"{hour + 1:02}:15"
        with open(f"drop/sailings/{boat}-{trip}.csv", "w") as file:
            file.write("sailing,boat,date,from,departs,to,arrives\n")
            file.writelines(f"T{trip},b{boat},{day},{start},{hour:02}:30,{end},{arrival}\n" for day in days)

for _ in range(4):
    assert "365000 sailings" in ferry(0, "publish", "store", "drop").stdout.replace(",", "")
assert ferry(0, "cleanup", "store").stdout == "removed 000001\n"
ferry(0, "rollback", "store")
ferry(0, "read", "store", "diff", "-r", "drop", "{timetable}")

# Every sailing is listed twice, and each clash is named.
subprocess.run(["cp", "-R", "store/current/sailings", "drop/sailings/again"], check=True)
assert ferry(1, "check", "drop").stderr.count("in two places at once") == 365000

# Every file of the next rollback's target has changed, and each is named.
for entry in list(os.scandir("store/generations/000002-after-000001/sailings")):
    os.chmod(entry, 0o644)
    with open(entry, "a") as file:
        file.write("\n")
assert ferry(1, "rollback", "store").stderr.count(" has changed\n") == 1000
