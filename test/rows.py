#!/usr/bin/env python3
"""Runs the built program, $PROGRAM, on simulated apps whose rows remember.

Each has a menu, 6 rows of 10 tiles that have no label in the design, a dialog with two rows of
buttons, and a player that goes back to the latest film. It's recorded for 10 sessions of 300
presses, with labels on 40% of the lines, unless a check says otherwise.
"""
import json
import os
import random
import subprocess
import sys
import time
from collections import namedtuple
from concurrent.futures import ThreadPoolExecutor
from itertools import takewhile

KEYS = ["up", "down", "left", "right", "ok", "back"]
TIME_LIMIT = 120  # In seconds, for each run. That's many times what any takes.
DIALOG = ["play", "like", "cast", "crew"]

# `member` is the one that the design expected, if the key leads to a group.
Move = namedtuple("Move", "element key member to")


def screen_of(element):
    return "details" if element in DIALOG else "player" if element == "pause" else "main"


class Design:
    def __init__(self, rows, columns):
        self.groups = {f"row{row}": [f"t{row}_{column}" for column in range(columns)] for row in range(rows)}
        self.tiles = [tile for members in self.groups.values() for tile in members]
        self.groups.update(films=self.tiles, buttons=["play", "like"], people=["cast", "crew"])
        self.moves = {
            "featured": {"right": "search", "down": "row0"},
            "search": {"left": "featured", "down": "row0"},
        }
        for row in range(rows):
            for column in range(columns):
                self.moves[f"t{row}_{column}"] = {
                    "up": f"row{row - 1}" if row else "featured",
                    **({"down": f"row{row + 1}"} if row + 1 < rows else {}),
                    **({"left": f"t{row}_{column - 1}"} if column else {}),
                    **({"right": f"t{row}_{column + 1}"} if column + 1 < columns else {}),
                    "ok": "buttons",
                }
        self.moves.update(
            play={"right": "like", "down": "people", "ok": "pause", "back": "opener"},
            like={"left": "play", "down": "people", "back": "opener"},
            cast={"right": "crew", "up": "buttons", "back": "opener"},
            crew={"left": "cast", "up": "buttons", "back": "opener"},
            pause={"back": "films"},
        )
        self.groups_of = {name: [] for name in self.moves}
        for group, members in self.groups.items():
            for member in members:
                self.groups_of[member].append(group)

    def text(self):
        headings = {"featured": "screen main\n", "play": "dialog details\n", "pause": "screen player\n"}
        lines = [f"group {group} {' '.join(members)}" for group, members in self.groups.items()]
        for name, targets in self.moves.items():
            label = "" if "films" in self.groups_of[name] else f'"{name.title()}"'
            moves = " ".join(f"{key}={to}" for key, to in targets.items())
            lines.append(f"{headings.get(name, '')}  {name} {label} {moves}")
        return "\n".join(lines)


class App:
    """`forgetful` rows forget whenever the highlight is on the screen `forgets_on`. `aligned` rows
    are entered in the column that was left. An advert is in the way of one tile's `down`. The dialog's
    `lasting` groups remember after it closes."""

    def __init__(self, design, rng, wrong_moves=0, adverts=0, aligned=0, forgetful=0, forgets_on="main", lasting=()):
        self.design, self.forgets_on, self.lasting = design, forgets_on, lasting
        self.needs_visits = forgets_on != "main" or bool(lasting)
        self.moves = {name: dict(targets) for name, targets in design.moves.items()}
        rows = [group for group in design.groups if group.startswith("row")]
        self.forgetful = rng.sample(rows, forgetful)

        arrows = [(tile, key) for tile in design.tiles for key in KEYS[:4] if key in design.moves[tile]]
        for tile, key in rng.sample(arrows, wrong_moves):
            to = design.moves[tile][key]
            others = design.groups.get(to) or [design.moves[to].get(key)]
            self.moves[tile][key] = rng.choice([tile, rng.choice(others) or tile])
        for row in rng.sample(rows, aligned):
            for tile, key in arrows:
                if design.moves[tile][key] == row:
                    self.moves[tile][key] = design.groups[row][int(tile.split("_")[1])]
        for tile in rng.sample(design.groups["row0"], adverts):
            self.moves[tile]["down"] = f"advert_{tile}"
            self.moves[f"advert_{tile}"] = {"down": "row1", "up": tile}


class Highlight:
    """Has what each group remembers, and what the design says that it should."""

    def __init__(self, app):
        self.app, self.element, self.opener = app, "featured", None
        self.remembered, self.due = {}, {}

    def press(self, key):
        design, before = self.app.design, self.element
        designed = design.moves.get(before, {}).get(key)
        member = self.due.get(designed, design.groups[designed][0]) if designed in design.groups else None

        to = self.app.moves[before].get(key, before)
        if to in design.groups:
            to = self.remembered.get(to, design.groups[to][0])
        self.element = self.opener if to == "opener" else to
        self.opener = (self.opener or before) if self.element in DIALOG else None

        for group in design.groups_of.get(self.element, []):
            self.remembered[group] = self.due[group] = self.element
        if self.element not in DIALOG:
            for group in ["buttons", "people"]:
                self.due.pop(group, None)
                if group not in self.app.lasting:
                    self.remembered.pop(group, None)
        if screen_of(self.element) == self.app.forgets_on:
            for group in self.app.forgetful:
                self.remembered.pop(group, None)
        return Move(before, key, member, self.element)


def goes_wrong(app, move):
    designed = app.design.moves.get(move.element, {}).get(move.key, move.element)
    return move.element in app.design.moves and designed != "opener" and move.to != (move.member or designed)


def record(app, rng, sessions, presses, numbering, label_chance):
    """Returns the recording, and the move of each of its lines, which is None for a start."""
    lines, truth = [], []
    for _ in range(sessions):
        highlight, move, visit, numbers = Highlight(app), None, 0, {}
        for _ in range(presses + 1):
            element = highlight.element
            number = numbers.setdefault((element, 0 if numbering == "kept" else visit), len(numbers))
            label = f' "{element.title()}"' if rng.random() < label_chance else ""
            lines.append(f"{move.key if move else 'start'} {number}{label}")
            truth.append(move)

            weights = [3, 4, 3, 5, 1, 1] if screen_of(element) == "main" else [2, 2, 1, 2, 1, 3]
            move = highlight.press(rng.choices(KEYS, weights)[0])
            if screen_of(move.to) != screen_of(element):
                visit += 1
                if numbering == "as seen":
                    numbers.clear()
    return "\n".join(lines), truth


def replay(app, keys, made):
    """Returns the moves that the keys make on the app, or None if one of them was never recorded."""
    highlight = Highlight(app)
    moves = [highlight.press(key) for key in keys]
    return moves if made.issuperset(moves) else None


def absence(design, moves):
    """Returns the member that last had the highlight in the last move's session, and the other screens
    that had it since. It's None unless there are some, and that move is to a group and lands in it."""
    last, screens = moves[-1], set()
    members = design.groups.get(design.moves.get(last.element, {}).get(last.key), [])
    for move in takewhile(bool, reversed(moves)):
        if move.element in members:
            visits = screens - {screen_of(move.element)}
            return (move.element, visits) if visits and last.to in members else None
        if move.element in design.moves:
            screens.add(screen_of(move.element))
    return None


def has_detour(app, keys, made, is_fault, after_visits):
    """Says whether the keys come back to an element, and would make the same moves without that. Those
    in `after_visits` have to come after the same absence too."""

    def effects(keys):
        moves = replay(app, keys, made) or []
        return [(move, move in after_visits and absence(app.design, moves[: at + 1])) for at, move in enumerate(moves)]

    whole = effects(keys)
    stops = ["featured"] + [move.to for move, _ in whole]
    return any(
        stops[start] == stops[end]
        and replay(app, keys[:start] + keys[end:], made) is not None
        and effects(keys[:start] + keys[end:]) == whole[:start] + whole[end:]
        for end in range(len(stops) - is_fault)
        for start in range(end)
    )


def run(design, seed, recording):
    with open(f"{seed}.map", "w") as file:
        file.write(design.text())
    with open(f"{seed}.rec", "w") as file:
        file.write(recording)
    command = [os.environ["PROGRAM"], f"{seed}.map", f"{seed}.rec", "--json"]
    done = subprocess.run(command, stdout=subprocess.PIPE, timeout=TIME_LIMIT)
    report = json.loads(done.stdout)
    has_faults = report["wrong_moves"] or report["extra_stops"]
    assert done.returncode == (1 if has_faults else 3 if "doubt" in report else 0)
    return report


def untried_groups(design, made):
    named = {to for targets in design.moves.values() for to in targets.values()}
    tried = set()
    for move in made:
        group = design.moves[move.element][move.key] if move.member else None
        if group and move.member != design.groups[group][0]:
            tried.add(group)
    return [group for group in design.groups if group in named and group not in tried]


def judge(design, seed, sessions=10, presses=300, numbering="fresh", label_chance=0.4, **bugs):
    """Returns the length of each key sequence that works, and how many faults' keys don't repeat them.
    It's None if the report has a doubt, a wrong name or other presses than went wrong. Otherwise every
    other part of it has to be right too."""
    rng = random.Random(seed)
    app = App(design, rng, **bugs)
    recording, truth = record(app, rng, sessions, presses, numbering, label_chance)
    report = run(design, seed, recording)
    if "doubt" in report:
        return None
    made = set(truth) - {None}

    def name_at(source):
        move = truth[int(source.split(":")[1]) - 1]
        return "featured" if move is None else move.to if move.to in design.moves else None

    faults = report["wrong_moves"] + report["extra_stops"]
    seen = sorted(int(source.split(":")[1]) - 1 for fault in faults for source in fault["seen"])
    if seen != [at for at, move in enumerate(truth) if move and goes_wrong(app, move)] or any(
        element["name"] != name_at(number["first_seen"])
        for element in report["elements"]
        for number in element["numbers"]
    ):
        return None

    assert report["untested_memory"] == untried_groups(design, made), f"seed {seed}"
    sequences, after_visits, missed = [], set(), 0
    for entry in report["untested"]:
        keys = entry["reached_by"]
        if keys and not app.needs_visits:
            moves = replay(app, keys, made)
            assert moves and moves[-1].to == entry["element"], f"seed {seed}: {entry}"
            sequences.append((keys, False, set()))
    for fault in faults:
        lines = [int(source.split(":")[1]) for source in fault["seen"]]
        shown = truth[lines[0] - 1]
        absences = [absence(design, truth[max(line - presses, 0) : line]) for line in lines]
        needed = absences[0] if all(absences) else None
        if needed:
            after_visits.update(truth[line - 1] for line in lines)
        assert fault["expected"] == shown.member or not shown.member, f"seed {seed}: {fault}"

        # If a group only goes wrong after a visit, and that shows as four faults, the keys have to warn.
        if not app.needs_visits or len(faults) >= 4:
            assert bool(fault["replay"]) == app.needs_visits, f"seed {seed}: {fault}"

        moves = replay(app, fault["keys"], made)
        if moves and moves[-1] == shown:
            assert not needed or absence(design, moves) == needed, f"seed {seed}: {fault}"
            sequences.append((fault["keys"], True, after_visits if needed else set()))
        else:
            assert app.needs_visits, f"seed {seed}: {fault}"
            missed += 1

    # Where elements are renumbered, going through a dialog may be the only known way to one. It's
    # the same where a key both went right and wrong, since sessions that differ so aren't wholly joined.
    if numbering == "kept" and not app.needs_visits:
        for keys, is_fault, kept in sequences:
            assert not has_detour(app, keys, made, is_fault, kept), f"seed {seed}: {keys}"
    return [len(keys) for keys, _, _ in sequences], missed


def check(apps, min_exact, max_median, max_keys, max_missed=0, design=Design(6, 10), **setup):
    """The seeds are fixed, and the limits are just what it scores today."""
    began = time.time()
    with ThreadPoolExecutor(os.cpu_count()) as pool:
        verdicts = list(pool.map(lambda seed: judge(design, seed, **setup), range(apps)))
    exact = [verdict for verdict in verdicts if verdict is not None]
    lengths = sorted(length for lengths, _ in exact for length in lengths)
    missed = sum(missed for _, missed in exact)
    median, longest = lengths[len(lengths) // 2], lengths[-1]
    score = f"{median} to {longest} keys, {missed} of {len(lengths) + missed} missed"
    print(f"{setup}: {len(exact)} of {apps} exact, {score}, {time.time() - began:.1f} s", flush=True)
    if len(exact) < min_exact or median > max_median or longest > max_keys or missed > max_missed:
        sys.exit(f"{setup}: expected {min_exact} exact, {max_median} to {max_keys} keys, and {max_missed} missed")


check(20, 20, 9, 14, numbering="kept")
check(20, 20, 9, 29, numbering="fresh")
check(20, 20, 9, 29, numbering="as seen")
check(100, 100, 4, 14, numbering="kept", sessions=2, presses=20)
check(20, 20, 9, 19, forgetful=1, numbering="kept")
check(20, 20, 9, 39, forgetful=1, numbering="fresh")
check(20, 20, 9, 39, forgetful=1, numbering="fresh", label_chance=0)
check(4, 4, 9, 19, forgetful=1, numbering="as seen")
check(4, 4, 8, 37, forgetful=6)
check(20, 20, 15, 54, forgetful=1, forgets_on="details", numbering="kept")
check(20, 20, 17, 83, forgetful=1, forgets_on="details", numbering="fresh")
check(20, 20, 18, 37, forgetful=1, forgets_on="player", numbering="kept")
check(20, 18, 21, 47, forgetful=1, forgets_on="player", numbering="fresh")
check(20, 20, 14, 38, lasting=["buttons"], numbering="kept")
check(20, 20, 18, 47, lasting=["buttons"], numbering="fresh")
# A visit for one row may make another forget, on the way to the fault.
check(4, 4, 17, 76, max_missed=6, forgetful=6, forgets_on="details")
check(4, 3, 9, 55, aligned=1)
check(8, 6, 10, 25, forgetful=1, wrong_moves=2)
check(8, 7, 9, 22, wrong_moves=2)
check(4, 4, 9, 19, adverts=1)
check(1, 1, 44, 160, design=Design(100, 50), sessions=1000, presses=500)
check(4, 4, 23, 139, design=Design(20, 25), sessions=30, presses=1000, forgetful=1)
check(1, 1, 36, 172, design=Design(100, 50), sessions=1000, presses=500, lasting=["buttons"])
