#!/usr/bin/env python3
"""Runs the built program, $PROGRAM, on small designs that are wired at random.

They have what the other simulated apps lack: dialogs that open each other, screens that are entered
from a dialog, and texts that change. An app that follows its design has to pass, with the right
names. One that sometimes jumps anywhere only has to get a report. One that has a wrong move
mustn't pass without a word, if its numbers show that it left the design. Some designs have groups,
which overlap and may be in dialogs.
"""
import json
import os
import random
import subprocess
from collections import Counter
from concurrent.futures import ThreadPoolExecutor

KEYS = ["up", "down", "ok", "back"]
APPS = 6000


class App:
    def __init__(self, seed, has_groups=False):
        rng = self.rng = random.Random(seed)
        self.is_dialog = [False] + [rng.random() < 0.6 for _ in range(rng.randint(0, 3))]
        self.screens = [screen for screen in range(len(self.is_dialog)) for _ in range(rng.randint(1, 4))]
        self.labels = [rng.choice([None, None, "A", "B", f"L{at}"]) for at in range(len(self.screens))]
        self.moves = [
            {key: self.any_target(screen) for key in KEYS if rng.random() < 0.7} for screen in self.screens
        ]
        self.titles = [label or rng.choice(["A", "X", "Y"]) for label in self.labels]
        self.changes_titles = rng.random() < 0.3
        self.numbering = rng.choice(["kept", "fresh", "by position", "pooled"])
        self.label_chance = rng.choice([0, 0.3, 1])
        self.slip_chance = rng.choice([0, 0, 0.03, 0.2])
        self.groups, self.remembered = {}, {}
        if has_groups:
            self.add_groups()

    def add_groups(self):
        for index in range(self.rng.randint(1, 4)):
            screen = self.rng.choice(self.screens)
            elements = [at for at, other in enumerate(self.screens) if other == screen]
            self.groups[f"g{index}"] = self.rng.sample(elements, self.rng.randint(1, len(elements)))
        for moves in self.moves:
            moves.update({key: self.rng.choice(list(self.groups)) for key in KEYS if self.rng.random() < 0.3})

    def start(self):
        self.remembered = {group: 0 for group, members in self.groups.items() if 0 in members}

    def member(self, element, key):
        """Returns the member that the key should lead to, or None if it doesn't lead to a group."""
        to = self.moves[element].get(key)
        return self.remembered.get(to, self.groups[to][0]) if to in self.groups else None

    def any_target(self, screen):
        if self.is_dialog[screen] and self.rng.random() < 0.3:
            return "opener"
        return self.rng.randrange(len(self.screens))

    def design(self):
        lines = ["keys " + " ".join(KEYS)]
        for at, screen in enumerate(self.screens):
            if at == self.screens.index(screen):
                lines.append("dialog d" if self.is_dialog[screen] else "screen s")
            label = f'"{self.labels[at]}"' if self.labels[at] else ""
            lines.append(f"  {at} {label} " + " ".join(f"{key}={to}" for key, to in self.moves[at].items()))
        lines += [f"group {group} " + " ".join(map(str, members)) for group, members in self.groups.items()]
        return "\n".join(lines)

    def new_number(self, element, taken, line):
        if self.numbering == "by position":
            return element - self.screens.index(self.screens[element])
        if self.numbering == "pooled":
            return self.rng.choice([number for number in range(6) if number not in taken])
        return line

    def press(self, element, key, openers):
        """`openers` has the element that opened each dialog that's open, with the topmost last."""
        to = self.moves[element].get(key, element)
        if to == "opener":
            to = list(openers.values())[-1]
        if to in self.groups:
            to = self.member(element, key)
        if self.rng.random() < self.slip_chance:
            to = self.rng.randrange(len(self.screens))
        screen = self.screens[to]
        if self.is_dialog[screen]:
            openers.setdefault(screen, element)
        while openers and list(openers)[-1] != screen:
            openers.popitem()
        for group, members in self.groups.items():
            if to in members:
                self.remembered[group] = to
            elif self.is_dialog[self.screens[members[0]]] and self.screens[members[0]] not in openers:
                self.remembered.pop(group, None)
        return to

    def record(self):
        """Returns the recording, and the element of each of its lines."""
        rng, lines, truth = self.rng, [], []
        for _ in range(rng.randint(1, 3)):
            element, key, openers, numbers = 0, "start", {}, {}
            self.start()
            for _ in range(rng.randint(1, 50)):
                screen = self.screens[element]
                on_screen = numbers.setdefault(screen, {})
                if element not in on_screen:
                    on_screen[element] = self.new_number(element, on_screen.values(), len(lines))
                if self.changes_titles and not self.labels[element]:
                    self.titles[element] = rng.choice(["A", "X", "Y"])
                label = f' "{self.titles[element]}"' if rng.random() < self.label_chance else ""
                lines.append(f"{key} {on_screen[element]}{label}")
                truth.append(element)

                key = rng.choice(KEYS)
                element = self.press(element, key, openers)
                may_rebuild = self.screens[element] != screen and self.numbering in ["fresh", "pooled"]
                if may_rebuild and rng.random() < 0.8:
                    numbers[self.screens[element]] = {}
        return "\n".join(lines), truth


def run(seed, design, recording):
    files = {f"{seed}.map": design, f"{seed}.rec": recording}
    for name, text in files.items():
        with open(name, "w") as file:
            file.write(text)
    return subprocess.run([os.environ["PROGRAM"], *files, "--json"], capture_output=True, text=True)


def report_of(seed, done):
    """Returns the report, which has to agree with the exit code."""
    assert done.stdout, f"seed {seed}: {done.stderr}"
    report = json.loads(done.stdout)
    has_faults = report["wrong_moves"] or report["extra_stops"]
    assert done.returncode == (1 if has_faults else 3 if "doubt" in report else 0), f"seed {seed}"
    return report


def moves_made(app, keys):
    """Returns each move that the keys make, with the member that it expected."""
    element, openers, moves = 0, {}, []
    for key in ["start", *keys]:
        if key == "start":
            element, openers = 0, {}
            app.start()
        else:
            moves.append((element, key, app.member(element, key), element := app.press(element, key, openers)))
    return moves


def check_memory(seed, app, recording, report):
    made = set(moves_made(app, [line.split()[0] for line in recording.splitlines()]))
    for entry in report["untested"]:
        if entry["reached_by"]:
            moves = moves_made(app, entry["reached_by"])
            assert made.issuperset(moves) and str(moves[-1][-1]) == entry["element"], f"seed {seed}: {entry}"

    named = {to for moves in app.moves for to in moves.values()}
    entered = {(app.moves[element].get(key), member) for element, key, member, _ in made}
    assert report["untested_memory"] == [
        group
        for group, (_, *others) in app.groups.items()
        if others and group in named and not any((group, other) in entered for other in others)
    ], f"seed {seed}"


def judge(seed, has_groups=False):
    app = App(seed, has_groups)
    recording, truth = app.record()
    done = run(seed, app.design(), recording)
    if app.slip_chance:
        report_of(seed, done)
        return "faulty"

    report = report_of(seed, done)
    if done.returncode == 1:
        assert "fits either" in report.get("doubt", ""), f"seed {seed}: a correct app got a fault"
        return "ambiguous"

    for element in report["elements"]:
        for number in element["numbers"]:
            line = int(number["first_seen"].split(":")[1])
            assert element["name"] == str(truth[line - 1]), f"seed {seed}: line {line} is misnamed"
    if has_groups:
        check_memory(seed, app, recording, report)
    return "passed"


def needs_reused_number(designed, recording):
    """Says whether following the design would give one number to two elements."""
    for key, number, *_ in map(str.split, recording.splitlines()):
        if key == "start":
            element, openers, holders = 0, {}, {}
        else:
            element = designed.press(element, key, openers)
        if holders.setdefault(number, element) != element:
            return True
    return False


def judge_one_wrong_move(seed):
    designed, app = App(seed), App(seed)
    designed.slip_chance = app.slip_chance = app.label_chance = 0
    app.numbering = "kept"
    app.rng.choice(app.moves)[app.rng.choice(KEYS)] = app.rng.randrange(len(app.screens))
    recording, _ = app.record()
    if not needs_reused_number(designed, recording):
        return "unseen"

    done = run(seed, designed.design(), recording)
    report = report_of(seed, done)
    assert done.returncode == 1 or "doubt" in report, f"seed {seed} passed"
    return "noticed"


with ThreadPoolExecutor(os.cpu_count()) as pool:
    verdicts = Counter(pool.map(judge, range(APPS)))
    verdicts.update(pool.map(judge_one_wrong_move, range(APPS)))
    with_groups = Counter(pool.map(lambda seed: judge(seed, has_groups=True), range(APPS)))
for counts in [verdicts, with_groups]:
    print(dict(counts))
    assert counts["ambiguous"] * 100 <= 2 * counts["passed"], "too many correct apps are in doubt"
