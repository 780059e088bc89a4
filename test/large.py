#!/usr/bin/env python3
"""Runs the built program, $PROGRAM, on a design of 5,000 tiles and on long recordings."""
import json
import os
import random
import subprocess
import sys
import time

ROWS, COLUMNS = 100, 50
KEYS = ["up", "down", "left", "right", "ok", "back"]
TIME_LIMIT = 120  # In seconds, for each run. That's many times what any takes.


def make_design():
    """Returns each element's moves, and the design's text."""
    moves = {"menu": {"down": "t0_0"}}
    for row in range(ROWS):
        for column in range(COLUMNS):
            tile = {"ok": "play", "up": f"t{row - 1}_{column}" if row else "menu"}
            if row + 1 < ROWS:
                tile["down"] = f"t{row + 1}_{column}"
            if column:
                tile["left"] = f"t{row}_{column - 1}"
            if column + 1 < COLUMNS:
                tile["right"] = f"t{row}_{column + 1}"
            moves[f"t{row}_{column}"] = tile
    moves["play"] = {"back": "opener"}

    lines = ["screen main"]
    for name, targets in moves.items():
        if name == "play":
            lines.append("dialog details")
        written = " ".join(f"{key}={to}" for key, to in targets.items())
        lines.append(f'  {name} "{label_of(name)}" {written}')
    return moves, "\n".join(lines)


def label_of(name):
    return "Tile" if name.startswith("t") else name.title()


def record(moves, sessions, presses, slip_chance=0.0, renumbers=False, label_chance=0.3, reuses=False):
    """Presses random keys. By `slip_chance`, a key acts as some other key would."""
    rng = random.Random(1)
    lines = []
    for _ in range(sessions):
        at, opener, numbers = "menu", None, {("menu", 0): 0}
        visit = 0
        lines.append("start 0")
        for _ in range(presses):
            key = rng.choice(KEYS)
            to = moves[at].get(rng.choice(KEYS) if rng.random() < slip_chance else key, at)
            if to == "play" and at != "play":
                opener = at
            if renumbers and (to == "play") != (at == "play"):
                visit += 1
                if reuses:
                    numbers.clear()
            at = opener if to == "opener" else to
            label = f' "{label_of(at)}"' if rng.random() < label_chance else ""
            lines.append(f"{key} {numbers.setdefault((at, visit), len(numbers))}{label}")
    return "\n".join(lines)


def run(title, recording, exit_code):
    with open("large.rec", "w") as file:
        file.write(recording)
    began = time.time()
    command = [os.environ["PROGRAM"], "large.map", "large.rec", "--json"]
    done = subprocess.run(command, stdout=subprocess.PIPE, timeout=TIME_LIMIT)
    print(f"{title}: {time.time() - began:.1f} s", flush=True)
    if done.returncode != exit_code:
        sys.exit(f"{title}: expected exit code {exit_code}, but got {done.returncode}")
    return json.loads(done.stdout)


def expect_wrong_move(title, recording, to):
    """Checks that the only fault is where right on t2_2 went."""
    report = run(title, recording, 1)
    found = [(fault["from"]["name"], fault["key"], fault["to"]["name"]) for fault in report["wrong_moves"]]
    assert found == [("t2_2", "right", to)], found
    assert report["extra_stops"] == [] and "doubt" not in report


moves, design = make_design()
with open("large.map", "w") as file:
    file.write(design)

run("many sessions", record(moves, 1000, 500), 0)
run("one long session", record(moves, 1, 500_000), 0)
run("numbers that start again at each visit", record(moves, 1000, 500, renumbers=True, reuses=True), 0)
soak = "".join(f"\nok {2 * turn + 2}\nback {2 * turn + 3}" for turn in range(200_000))
run("one dialog opened again and again, with new numbers", "start 0\ndown 1" + soak, 0)
erratic = run("an erratic app", record(moves, 100, 500, slip_chance=0.02), 1)
assert erratic["doubt"].startswith("no explanation was found"), erratic["doubt"]

# This is too much to explain, so its keys have to be a session's own, from its start or the menu.
recording = record(moves, 10, 500, slip_chance=0.02, renumbers=True, reuses=True)
pressed = [line.split()[0] for line in recording.splitlines()]
report = run("an erratic app whose numbers start again", recording, 1)
for fault in report["wrong_moves"] + report["extra_stops"]:
    line = int(fault["seen"][0].split(":")[1])
    assert fault["keys"] == pressed[line - len(fault["keys"]) : line], fault

# Ignored presses are as good as comments, however many keys are ignored and whatever their lines show.
with open("large.map", "w") as file:
    file.write(design + "\nignore " + " ".join(f"sound{at}" for at in range(50_000)))
lines = record(moves, 1000, 500).splitlines()
muted = "".join(f'{line}\nsound{at % 50_000} {at} "Play"\n' for at, line in enumerate(lines))
report = run("an ignored press after each line", muted, 0)
with open("large.map", "w") as file:
    file.write(design)
assert report == run("a comment after each line", "\n#\n".join(lines), 0)

moves["t2_2"]["right"] = "t2_4"
expect_wrong_move("one skipped tile", record(moves, 200, 1000), "t2_4")

moves["t2_2"]["right"] = "t90_47"
recording = record(moves, 100, 500, renumbers=True, label_chance=0)
expect_wrong_move("one jump, with no labels and new numbers at each visit", recording, "t90_47")

# Each tile now shows a film's title, and the dialog goes back to the tile on its opener's left.
with open("large.map", "w") as file:
    file.write(design.replace(' "Tile"', ""))
script = 'start 0\ndown 1 "0"' + "".join(f'\nright {at + 1} "{at}"' for at in range(1, COLUMNS))
lines = script.splitlines()
scripts = ["\n".join(lines[: at + 2]) + f'\nok 98\nback 99 "{at - 1}"' for at in range(1, COLUMNS)]
report = run("ways back that only titles show to be wrong", "\n".join(scripts * 350), 1)
found = [(fault["expected"], fault["to"]["name"]) for fault in report["wrong_moves"]]
assert found == [(f"t0_{at}", f"t0_{at - 1}") for at in range(1, COLUMNS)], found
