#!/usr/bin/env python3
"""Checks herd searches on the built server, at their real sizes and for their speed.

DAYS is how long the herd is followed. slow/full_size.sh runs this for a whole year.
"""
import itertools
import os
import random
import string
import time

from harness import MAX_LINE_SIZE, Client, encounters, last_marker, roll_of, run, stamp

DAYS = int(os.environ.get("DAYS", 90))
DEER = [f"deer{i:02}" for i in range(30)]
CRITERIA = "distance=50 min_duration=0 max_gap=60"
HERD_CRITERIA = "distance=20 min_duration=60 max_gap=3600"
HERD = f"{','.join(reversed(DEER))} {HERD_CRITERIA}"


# They wander about one meadow. The first two stay together, and the last one's collar
# stops after a month.
def upload_a_herd():
    client = Client()
    for i, deer in enumerate(DEER):
        rng = random.Random(max(i, 1))
        offset = rng.randrange(3600)
        hours = range(24 * (30 if deer == DEER[-1] else DAYS))
        places = [f"{rng.random() / 150:.7f},{rng.random() / 150:.7f}" for _ in hours]
        client.upload({deer: [f"{stamp(hour * 3600 + offset)},{places[hour]}" for hour in hours]})

    for animal in ["elk", "wolf"]:
        client.upload({animal: [f"{stamp(0)},0,0", f"{stamp(60)},0,0"]})


def search_each_pair(client, criteria):
    found, total_time = [], 0
    for a, b in itertools.combinations(DEER, 2):
        lines, seconds = client.timed_search(f"SEARCH s {a} {b} {criteria}")
        found += [(first, last, a, b) for first, last in encounters(lines, "s")]
        total_time += seconds
    return sorted(found, key=lambda meeting: meeting[1:]), total_time


def check_against_its_pairs(criteria):
    client = Client()
    expected, pairs_time = search_each_pair(client, criteria)
    lines, herd_time = client.timed_search(f"HERD h {','.join(reversed(DEER))} {criteria}")
    assert encounters(lines, "h") == expected and len(expected) > 10_000
    assert herd_time < pairs_time

    sent = lines[: len(lines) * 99 // 100]
    rest, rest_time = client.timed_search(f"CONTINUE h {last_marker(sent)} {roll_of(lines)}")
    assert encounters(sent + rest, "h") == expected
    assert rest_time < herd_time / 2
    print(f"  pairs {pairs_time:.2f} s, herd {herd_time:.2f} s, its last 1% {rest_time:.2f} s")
    return expected


def a_herd_search_is_its_pairs_merged_and_no_slower(server):
    server.start(upload_a_herd)
    check_against_its_pairs(HERD_CRITERIA)


def so_it_is_with_the_longest_partings(server):
    server.start(upload_a_herd)
    joined = check_against_its_pairs(f"{HERD_CRITERIA} max_parting=86400")
    lines, _ = Client().timed_search(f"HERD h {HERD}")
    assert len(joined) < len(encounters(lines, "h"))


def four_herd_searches_leave_room_for_other_requests(server):
    server.start(upload_a_herd)
    client = Client()
    client.send("\n".join(f"HERD {name} {HERD}" for name in ["h", "h2", "h3", "h4", "h5"]))
    client.send(f"SEARCH s elk wolf {CRITERIA}")
    first = client.read_through("DONE ")
    assert first[-1] == "DONE s" and "ERR quota the limit is 4 herd searches at once" in first

    first += client.read_through("ENCOUNTER h 2020-02-15T")
    began = time.monotonic()
    client.send("CANCEL h")
    first += client.read_through("OK ")
    assert time.monotonic() - began < 1
    client.close()

    rest, _ = Client().timed_search(f"CONTINUE h {last_marker(first)} {roll_of(first)}")
    expected, _ = search_each_pair(Client(), HERD_CRITERIA)
    assert encounters(first, "h") + encounters(rest, "h") == expected


def four_of_the_largest_herds(server):
    server.start()
    client = Client()
    names = [f"{i:064}" for i in range(100)]
    readings = [f"{stamp(minute * 60)},0,0" for minute in range(300)]
    for name in names:
        client.upload({name: readings})

    client.send("\n".join(f"HERD h{i} {','.join(names)} {CRITERIA}" for i in range(4)))
    lines = client.read_through("DONE h3")
    expected = [(stamp(0), stamp(299 * 60), a, b) for a, b in itertools.combinations(names, 2)]
    for i in range(4):
        assert encounters(lines, f"h{i}") == expected


# They all meet at first, and again after more readings than a herd of 100 has room to keep.
def the_largest_herd_parts_for_a_whole_day(server):
    server.start()
    client = Client()
    names = [f"goose{i:02}" for i in range(100)]
    for i, name in enumerate(names):
        away = [f"{stamp(second)},0,{i / 100}" for second in [*range(1, 86400, 270), 86400]]
        client.upload({name: [f"{stamp(0)},0,0", *away, f"{stamp(86401)},0,0"]})

    pairs = list(itertools.combinations(names, 2))
    herd = f"HERD h {','.join(names)} distance=50 min_duration=0 max_gap=270"
    lines, _ = client.timed_search(f"{herd} max_parting=86400")
    assert encounters(lines, "h") == [(stamp(0), stamp(86401), a, b) for a, b in pairs]

    lines, _ = client.timed_search(f"{herd} max_parting=86399")
    moments = [stamp(0), stamp(86401)]
    assert encounters(lines, "h") == [(when, when, a, b) for when in moments for a, b in pairs]


def most_names_in_a_line(server):
    server.start()
    client = Client()
    room = MAX_LINE_SIZE - len(f"HERD h  {CRITERIA}")
    assert client.ask(f"HERD h {'x,' * (room // 2 - 1)}x {CRITERIA}").startswith("ERR same_animal ")

    characters = string.ascii_letters + string.digits + ".-_"
    names = ["".join(name) for name in itertools.product(characters, repeat=3)][: room // 4]
    reply = client.ask(f"HERD h {','.join(names)} {CRITERIA}")
    assert reply == "ERR quota the limit is 100 animals"


run([
    a_herd_search_is_its_pairs_merged_and_no_slower,
    so_it_is_with_the_longest_partings,
    four_herd_searches_leave_room_for_other_requests,
    four_of_the_largest_herds,
    the_largest_herd_parts_for_a_whole_day,
    most_names_in_a_line,
])
