#!/usr/bin/env python3
"""Fills every team of a meet far larger than a school's in the built program, checks its cards, and
copies every race."""
import fcntl
import json
import os
import pty
import random
import select
import struct
import subprocess
import termios
import time
from collections import Counter

ATHLETES, EXCHANGES, RACES, TEAMS = 500, 5000, 20, 6


def make_meet():
    rng = random.Random(1)
    names = [f"Runner{number}" for number in range(ATHLETES)]
    athletes = [
        {
            "name": name,
            "straight": rng.randrange(1100, 1600) / 100,
            "bend": rng.randrange(1150, 1650) / 100,
            "hand": rng.choice(["right", "left", "either"]),
            "event_limit": rng.randrange(1, 5),
            "other_events": rng.randrange(2),
        }
        for name in names
    ]
    pairs = sorted({tuple(rng.sample(names, 2)) for _ in range(EXCHANGES)})
    exchanges = [
        {"giver": giver, "receiver": receiver, "zone_time": rng.randrange(350, 500) / 100}
        for giver, receiver in pairs
    ]
    races = [{"name": f"Race{number}", "teams": [[None] * 4] * TEAMS} for number in range(RACES)]
    return {"athletes": athletes, "exchanges": exchanges, "races": races}


def add_classes(meet):
    """Gives everyone a sex and a class, and most races too. Each class has children to spare."""
    for number, athlete in enumerate(meet["athletes"]):
        athlete.update(sex=["girl", "boy"][number % 2], event_limit=athlete["event_limit"] + 1)
        athlete["class"] = 1 + number // 2 % 4
    for number, race in enumerate(meet["races"]):
        race["sex"] = ["girl", "boy"][number % 2]
        if number < 16:
            race["class"] = 1 + number // 2 % 4
    return meet


def type_into_program(folder, keys):
    terminal, program_end = pty.openpty()
    fcntl.ioctl(terminal, termios.TIOCSWINSZ, struct.pack("HHHH", 24, 80, 0, 0))
    streams = {"stdin": program_end, "stdout": program_end, "stderr": program_end}
    program = subprocess.Popen([os.environ["PROGRAM"], folder], start_new_session=True, **streams)
    output, deadline = b"", time.monotonic() + 120
    try:
        while program.poll() is None:
            assert time.monotonic() < deadline, "it didn't finish"
            if select.select([terminal], [], [], 0.1)[0]:
                output += os.read(terminal, 1 << 16)
            if keys and b"Relay Legs" in output:
                os.write(terminal, keys.encode())
                keys = ""
    finally:
        program.kill()
    assert program.returncode == 0 and b"panic" not in output, output[-2000:]


def check_cards(meet, lines):
    timed = {(exchange["giver"], exchange["receiver"]) for exchange in meet["exchanges"]}
    entries = Counter()
    for at, line in enumerate(lines):
        if ": Team " not in line:
            continue
        rows = [row.split() for row in lines[at + 2 : at + 10]]
        hundredths = [int(row[-1].replace(".", "")) for row in rows]
        assert sum(hundredths[:7]) == hundredths[7], line
        runners = [row[2] for row in rows[0:7:2]]
        for zone in range(3):
            is_timed = (runners[zone], runners[zone + 1]) in timed
            assert ("estimate" in rows[2 * zone + 1]) != is_timed, line
        entries.update((line.split(":")[0], runner) for runner in runners)

    assert len(entries) == sum(entries.values()) == RACES * TEAMS * 4
    by_name = {each["name"]: each for each in meet["athletes"] + meet["races"]}
    for race, runner in entries:
        for field in ["sex", "class"]:
            assert by_name[race].get(field) in [None, by_name[runner].get(field)], (race, runner)

    relays = Counter(runner for _, runner in entries)
    for athlete in meet["athletes"]:
        assert relays[athlete["name"]] + athlete["other_events"] <= athlete["event_limit"]


def check_copies(folder):
    """Doubles every limit, so that each race has room for a copy."""
    with open(f"{folder}/board.json") as file:
        meet = json.load(file)
    for athlete in meet["athletes"]:
        athlete["event_limit"] *= 2
    with open(f"{folder}/board.json", "w") as file:
        json.dump(meet, file)

    type_into_program(folder, "N\x13]" * RACES + "q")
    with open(f"{folder}/board.json") as file:
        assert json.load(file) == {**meet, "races": [race for race in meet["races"] for _ in range(2)]}


for folder, meet in [("large", make_meet()), ("classed", add_classes(make_meet()))]:
    os.mkdir(folder)
    with open(f"{folder}/board.json", "w") as file:
        json.dump(meet, file)
    type_into_program(folder, "F]" * RACES + "cq")
    with open(f"{folder}/team-cards.txt") as file:
        check_cards(meet, file.read().splitlines())
    check_copies(folder)
