#!/usr/bin/env python3
"""Upgrades a machine with years of measurements through 30 releases, and kills it on the way.
Then it does the same to a rollback that carries as many new ones.

The number of measurements can be given as an argument.
"""
import hashlib
import json
import os
import subprocess
import sys
import time
from pathlib import Path

RELEASES = 30
DEFAULTS = 300
MEASUREMENTS = int(sys.argv[1]) if len(sys.argv) > 1 else 20_000
LAST = RELEASES - 1


def write(path, text):
    path.parent.mkdir(parents=True, exist_ok=True)
    path.write_text(text)


def default_text(release, number):
    return f"method {number}, version {release // (1 + number % 7)}\n"


def write_release(release):
    kinds = {"cal": "calibration", "data": "measurements", "methods": "methods"}
    layout = {"release": str(release), "folders": {f"{n}{release}": k for n, k in kinds.items()}}
    if release > 0:
        layout["follows"] = str(release - 1)
        layout["changes"] = [
            {"change": "move", "folder": f"{n}{release - 1}", "to": f"{n}{release}"} for n in kinds
        ]

    top = Path(f"releases/{release}")
    listing = ""
    for number in range(DEFAULTS):
        path, text = f"methods{release}/{number}.gc", default_text(release, number)
        listing += f"{hashlib.sha256(text.encode()).hexdigest()}  {path}\n"
        if release == LAST:
            write(top / "files" / path, text)

    write(top / "release.json", json.dumps(layout))
    write(top / "factory.sha256", listing)


def tree_at(release):
    tree = {f"methods{release}/{n}.gc": default_text(release, n) for n in range(DEFAULTS)}
    tree[f"methods{release}/7.gc"] = "edited\n"
    if release == LAST:
        tree[f"methods{release}/7.gc.factory"] = default_text(release, 7)
    tree[f"cal{release}/detector.cal"] = "gain=1.0473\n"
    for number in range(MEASUREMENTS):
        tree[f"data{release}/run{number // 10}/{number % 10}.raw"] = f"trace {number}\n"
    return tree


def read_machine():
    top = Path("machine")
    folders = [folder for folder in top.iterdir() if folder.name != ".relayout"]
    files = [path for folder in folders for path in folder.rglob("*") if path.is_file()]
    return {str(path.relative_to(top)): path.read_text() for path in files}


def start(*arguments):
    return subprocess.Popen([os.environ["PROGRAM"], *arguments], stdout=subprocess.DEVNULL)


def run(*arguments):
    began = time.monotonic()
    assert start(*arguments).wait() == 0, arguments
    print(f"{arguments[0]}: {time.monotonic() - began:.1f} s")


def kill_at(path, *arguments):
    process = start(*arguments)
    while process.poll() is None and not Path(path).exists():
        time.sleep(0.005)
    process.kill()
    process.wait()


def new_work_at(release):
    return {f"data{release}/new{n // 10}/{n % 10}.raw": f"new {n}\n" for n in range(MEASUREMENTS)}


def inodes_of(names):
    return [(Path("machine") / name).stat().st_ino for name in names]


for each in range(RELEASES):
    write_release(each)
for name, contents in tree_at(0).items():
    write(Path("machine") / name, contents)

run("preview", "machine", "releases")
kill_at(f"machine/cal{LAST}/detector.cal", "upgrade", "machine", "releases")
run("upgrade", "machine", "releases")
assert read_machine() == tree_at(LAST)
run("rollback", "machine")
assert read_machine() == tree_at(0)

run("upgrade", "machine", "releases")
for name, contents in new_work_at(LAST).items():
    write(Path("machine") / name, contents)
inodes = inodes_of(new_work_at(LAST))

run("rollback", "machine", "--carry", "--preview")
kill_at("machine/cal0/detector.cal", "rollback", "machine", "--carry")
if not Path("machine/.relayout/2/rolled_back.json").exists():
    run("rollback", "machine")
assert read_machine() == tree_at(0) | new_work_at(0)
assert inodes_of(new_work_at(0)) == inodes
