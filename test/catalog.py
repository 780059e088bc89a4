#!/usr/bin/env python3
"""Runs the built program, $PROGRAM, on simulated apps that each have several bugs.

Each has a menu, 6 rows of 10 tiles that have no label in the design, and a dialog. It's recorded
for 10 sessions of 300 presses, unless a check says otherwise, with labels on 40% of the lines.
"""
import json
import os
import random
import subprocess
import sys
from collections import Counter
from concurrent.futures import ThreadPoolExecutor

ROWS, COLUMNS = 6, 10
KEYS = ["up", "down", "left", "right", "ok", "back"]
OPPOSITE = {"up": "down", "down": "up", "left": "right", "right": "left"}
TILES = [f"t{row}_{column}" for row in range(ROWS) for column in range(COLUMNS)]
TIME_LIMIT = 120  # In seconds, for each run. That's many times what any takes.
DIALOG = ["play", "cancel"]
HOME = ("featured", None)  # An element, and the one that opened its dialog.


def make_design():
    """Returns each element's moves, and the design's text."""
    moves = {
        "featured": {"right": "search", "down": "t0_0"},
        "search": {"left": "featured", "down": "t0_0"},
    }
    for row in range(ROWS):
        for column in range(COLUMNS):
            near = {
                "up": f"t{row - 1}_{column}" if row else "featured",
                "down": f"t{row + 1}_{column}",
                "left": f"t{row}_{column - 1}",
                "right": f"t{row}_{column + 1}",
            }
            tile = {key: to for key, to in near.items() if to in TILES or to == "featured"}
            moves[f"t{row}_{column}"] = {**tile, "ok": "play"}
    moves["play"] = {"right": "cancel", "back": "opener"}
    moves["cancel"] = {"left": "play", "ok": "opener", "back": "opener"}

    lines = ["screen main"]
    for name, targets in moves.items():
        if name == "play":
            lines.append("dialog details")
        label = "" if name in TILES else f'"{name.title()}"'
        lines.append(f"  {name} {label} " + " ".join(f"{key}={to}" for key, to in targets.items()))
    return moves, "\n".join(lines)


DESIGNED, DESIGN_TEXT = make_design()


class App:
    def __init__(self, seed, wrong_moves, extra_stops=0, numbering="fresh", titles="own"):
        self.rng = random.Random(seed)
        self.numbering = numbering
        self.moves = {name: dict(targets) for name, targets in DESIGNED.items()}
        self.labels = {name: name.title() for name in DESIGNED}
        if titles == "none":
            self.labels.update(dict.fromkeys(TILES, ""))
        if titles == "borrowed":
            self.labels.update(zip(self.rng.sample(TILES, 2), ["Search", "Play"]))

        arrows = [(tile, key) for tile in TILES for key in OPPOSITE if DESIGNED[tile].get(key) in TILES]
        for index, (tile, key) in enumerate(self.rng.sample(arrows, wrong_moves + extra_stops)):
            if index < wrong_moves:
                self.add_wrong_move(tile, key)
            else:
                self.add_extra_stop(tile, key, "" if titles == "none" else "Advert")

    def add_wrong_move(self, tile, key):
        """Makes the key do nothing, skip a tile, or jump to the first tile of the row."""
        to = DESIGNED[tile][key]
        choices = [tile, DESIGNED[to].get(key, tile), to.split("_")[0] + "_0"]
        self.moves[tile][key] = self.rng.choice([other for other in choices if other != to])

    def add_extra_stop(self, tile, key, label):
        """Puts a tile that isn't in the design between two that are."""
        to, extra = DESIGNED[tile][key], f"extra_{tile}_{key}"
        self.moves[extra] = {**DESIGNED[tile], key: to, OPPOSITE[key]: tile}
        self.moves[tile][key] = self.moves[to][OPPOSITE[key]] = extra
        self.labels[extra] = label

    def press(self, highlight, key):
        element, opener = highlight
        to = self.moves[element].get(key, element)
        if to == "opener":
            return (opener, None)
        return (to, opener or element) if to in DIALOG else (to, None)

    def number_of(self, element, visit, numbers):
        """`numbers` has those that were given out so far in the session."""
        if self.numbering == "by position":
            return DIALOG.index(element) if element in DIALOG else list(self.moves).index(element)
        if self.numbering == "as seen":
            in_visit = numbers.setdefault(visit, {})
            return in_visit.setdefault(element, len(in_visit))
        is_kept = self.numbering == "shared dialog" and element in DIALOG
        return numbers.setdefault((element, 0 if is_kept else visit), len(numbers))

    def record(self, sessions, presses):
        """Returns the recording, and the key and the element of each of its lines."""
        lines, truth = [], []
        for _ in range(sessions):
            highlight, key, visit, numbers = HOME, "start", 0, {}
            for _ in range(presses + 1):
                element, opener = highlight
                label = f' "{self.labels[element]}"' if self.rng.random() < 0.4 else ""
                lines.append(f"{key} {self.number_of(element, visit, numbers)}{label}")
                truth.append((key, element))
                key = self.rng.choices(KEYS, [1, 1, 1, 2, 1, 4] if opener else [3, 4, 3, 5, 1, 1])[0]
                highlight = self.press(highlight, key)
                visit += (highlight[1] is None) != (opener is None)
        return "\n".join(lines), truth


def check_keys(seed, app, fault, truth, made):
    """Presses the fault's keys on the app. Each has to make a move that was really recorded."""
    highlight = HOME
    for key in fault["keys"]:
        before, highlight = highlight, app.press(highlight, key)
        move = (before[0], key, highlight[0])
        assert move in made, f"seed {seed}: {move} was never recorded"

    line = int(fault["seen"][0].split(":")[1])
    assert move == (truth[line - 2][1], *truth[line - 1]), f"seed {seed}: line {line} isn't repeated"


def score(seed, sessions=10, presses=300, **setup):
    app = App(seed, **setup)
    recording, truth = app.record(sessions, presses)
    with open(f"{seed}.rec", "w") as file:
        file.write(recording)
    command = [os.environ["PROGRAM"], "catalog.map", f"{seed}.rec", "--json"]
    done = subprocess.run(command, stdout=subprocess.PIPE, timeout=TIME_LIMIT)
    report = json.loads(done.stdout)
    faults = report["wrong_moves"] + report["extra_stops"]
    assert done.returncode == (1 if faults else 3 if "doubt" in report else 0)

    made = {(before, key, after) for (_, before), (key, after) in zip(truth, truth[1:])}
    for fault in faults:
        check_keys(seed, app, fault, truth, made)

    bugs = {
        (element, key)
        for element, key, _ in made
        if element in DESIGNED and app.moves[element].get(key) != DESIGNED[element].get(key)
    }
    assert len(faults) <= 2 * len(bugs) or "doubt" in report, f"seed {seed}: {len(faults)} faults"
    found = len(bugs & {(fault["from"]["name"], fault["key"]) for fault in faults})
    return Counter(bugs=len(bugs), found=found, false_alarms=len(faults) - found)


def check(apps, min_found, max_false, **setup):
    """The seeds are fixed, and the limits, for each 100 bugs, are just what it scores today."""
    with ThreadPoolExecutor(os.cpu_count()) as pool:
        total = sum(pool.map(lambda seed: score(seed, **setup), range(apps)), Counter())
    print(setup, dict(total), flush=True)
    bugs = total["bugs"]
    if total["found"] * 100 < bugs * min_found or total["false_alarms"] * 100 > bugs * max_false:
        sys.exit(f"{setup}: expected {min_found} found and {max_false} false for each 100 bugs")


def check_usual_sizes():
    check(40, 100, 0, wrong_moves=6)
    check(4, 83, 17, wrong_moves=3, titles="borrowed")
    check(4, 100, 0, wrong_moves=3, numbering="by position")
    check(4, 100, 0, wrong_moves=3, numbering="as seen")
    check(12, 82, 14, wrong_moves=2, extra_stops=1)
    check(12, 82, 14, wrong_moves=2, extra_stops=1, titles="none")
    check(4, 93, 0, wrong_moves=2, extra_stops=1, titles="none", numbering="shared dialog")


def check_long_recordings():
    """Thirty times as many presses mustn't take minutes, nor give a worse report."""
    for numbering in ["fresh", "shared dialog", "by position", "as seen"]:
        for sessions, presses in [(300, 300), (1, 90_000)]:
            check(1, 100, 0, wrong_moves=2, numbering=numbering, sessions=sessions, presses=presses)


with open("catalog.map", "w") as file:
    file.write(DESIGN_TEXT)

if "--long" in sys.argv:
    check_long_recordings()
else:
    check_usual_sizes()
