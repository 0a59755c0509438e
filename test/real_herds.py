#!/usr/bin/env python3
"""Checks herd searches on the built server, at their real sizes and for their speed.

DAYS is how long the herd is followed. slow/herd_year.sh runs this for a whole year.
"""
import itertools
import os
import random
import string
import sys
import time

sys.dont_write_bytecode = True
from real_size import (
    CRITERIA, MAX_LINE_SIZE, UPLOAD_SIZE, Client, encounters, last_marker, run, stamp,
)

DAYS = int(os.environ.get("DAYS", 90))
DEER = [f"deer{i:02}" for i in range(30)]
HERD_CRITERIA = "distance=20 min_duration=60 max_gap=3600"
HERD = f"{','.join(reversed(DEER))} {HERD_CRITERIA}"


def upload(client, animal, readings):
    for first in range(0, len(readings), UPLOAD_SIZE):
        batch = readings[first : first + UPLOAD_SIZE]
        assert client.ask(f"UPLOAD {animal} {' '.join(batch)}") == f"OK {len(batch)}"


def meetings(lines, search="h"):
    return [tuple(line.split()[2:6]) for line in lines if line.startswith(f"ENCOUNTER {search} ")]


def timed_search(client, request):
    began = time.monotonic()
    client.send(request)
    lines = client.read_through(("DONE ", "ERR ", "FAILED "))
    assert lines[-1].startswith("DONE "), lines[-1]
    return lines, time.monotonic() - began


# They wander about one meadow. The first two stay together, and the last one's collar
# stops after a month.
def upload_a_herd():
    client = Client()
    for i, deer in enumerate(DEER):
        rng = random.Random(max(i, 1))
        offset = rng.randrange(3600)
        hours = range(24 * (30 if deer == DEER[-1] else DAYS))
        places = [f"{rng.random() / 150:.7f},{rng.random() / 150:.7f}" for _ in hours]
        upload(client, deer, [f"{stamp(hour * 3600 + offset)},{places[hour]}" for hour in hours])

    for animal in ["elk", "wolf"]:
        upload(client, animal, [f"{stamp(0)},0,0", f"{stamp(60)},0,0"])


def search_each_pair(client, criteria):
    found, total_time = [], 0
    for a, b in itertools.combinations(DEER, 2):
        lines, seconds = timed_search(client, f"SEARCH s {a} {b} {criteria}")
        found += [(first, last, a, b) for first, last in encounters(lines)]
        total_time += seconds
    return sorted(found, key=lambda meeting: meeting[1:]), total_time


def a_herd_search_is_its_pairs_merged_and_no_slower():
    global all_meetings
    all_meetings = check_against_its_pairs(HERD_CRITERIA)


def so_it_is_with_the_longest_partings():
    assert len(check_against_its_pairs(f"{HERD_CRITERIA} max_parting=86400")) < len(all_meetings)


def check_against_its_pairs(criteria):
    client = Client()
    expected, pairs_time = search_each_pair(client, criteria)
    lines, herd_time = timed_search(client, f"HERD h {','.join(reversed(DEER))} {criteria}")
    assert meetings(lines) == expected and len(expected) > 10_000
    assert herd_time < pairs_time

    sent = lines[: len(lines) * 99 // 100]
    rest, rest_time = timed_search(client, f"CONTINUE h {last_marker(sent)} {lines[0].split()[2]}")
    assert meetings(sent + rest) == expected
    assert rest_time < herd_time / 2
    print(f"  pairs {pairs_time:.2f} s, herd {herd_time:.2f} s, its last 1% {rest_time:.2f} s")
    return expected


def four_herd_searches_leave_room_for_other_requests():
    client = Client()
    client.send("\n".join(f"HERD {name} {HERD}" for name in ["h", "h2", "h3", "h4", "h5"]))
    client.send(f"SEARCH s elk wolf {CRITERIA}")
    first = client.read_through("DONE ")
    assert first[-1] == "DONE s" and "ERR quota the limit is 4 herd searches at once" in first

    first += client.read_through("ENCOUNTER h 2020-02-15T")
    began = time.monotonic()
    client.send("CANCEL h")
    first += client.read_through("OK ")
    assert time.monotonic() - began < 1
    client.close()

    rest, _ = timed_search(Client(), f"CONTINUE h {last_marker(first)} {first[0].split()[2]}")
    assert meetings(first) + meetings(rest) == all_meetings


def four_of_the_largest_herds():
    client = Client()
    names = [f"{i:064}" for i in range(100)]
    readings = [f"{stamp(minute * 60)},0,0" for minute in range(300)]
    for name in names:
        upload(client, name, readings)

    client.send("\n".join(f"HERD h{i} {','.join(names)} {CRITERIA}" for i in range(4)))
    lines = client.read_through("DONE h3")
    expected = [(stamp(0), stamp(299 * 60), a, b) for a, b in itertools.combinations(names, 2)]
    for i in range(4):
        assert meetings(lines, f"h{i}") == expected


# They all meet at first, and again after more readings than a herd of 100 has room to keep.
def the_largest_herd_parts_for_a_whole_day():
    client = Client()
    names = [f"goose{i:02}" for i in range(100)]
    for i, name in enumerate(names):
        away = [f"{stamp(second)},0,{i / 100}" for second in [*range(1, 86400, 270), 86400]]
        upload(client, name, [f"{stamp(0)},0,0", *away, f"{stamp(86401)},0,0"])

    pairs = list(itertools.combinations(names, 2))
    herd = f"HERD h {','.join(names)} distance=50 min_duration=0 max_gap=270"
    lines, _ = timed_search(client, f"{herd} max_parting=86400")
    assert meetings(lines) == [(stamp(0), stamp(86401), a, b) for a, b in pairs]

    lines, _ = timed_search(client, f"{herd} max_parting=86399")
    assert meetings(lines) == [(stamp(t), stamp(t), a, b) for t in [0, 86401] for a, b in pairs]


def most_names_in_a_line():
    client = Client()
    room = MAX_LINE_SIZE - len(f"HERD h  {CRITERIA}")
    assert client.ask(f"HERD h {'x,' * (room // 2 - 1)}x {CRITERIA}").startswith("ERR same_animal ")

    characters = string.ascii_letters + string.digits + ".-_"
    names = ["".join(name) for name in itertools.product(characters, repeat=3)][: room // 4]
    assert client.ask(f"HERD h {','.join(names)} {CRITERIA}") == "ERR quota the limit is 100 animals"


if __name__ == "__main__":
    run([
        upload_a_herd,
        a_herd_search_is_its_pairs_merged_and_no_slower,
        so_it_is_with_the_longest_partings,
        four_herd_searches_leave_room_for_other_requests,
        four_of_the_largest_herds,
        the_largest_herd_parts_for_a_whole_day,
        most_names_in_a_line,
    ])
