#!/usr/bin/env python3
"""Checks that herd searches on the built server are quick to continue after more uploads.

DAYS is how many days of newer readings there are. slow/full_size.sh runs this with 60.
"""
import os

from harness import Client, encounters, last_marker, roll_of, run, stamp

DAYS = int(os.environ.get("DAYS", 5))
DAY = 86400
DEER = [f"d{i:02}" for i in range(100)]


def check_continuing(client, marker, whole, expected):
    lines, seconds = client.timed_search(f"CONTINUE h {marker} {roll_of(whole)}")
    print(f"  continued in {seconds:.2f} s")
    assert encounters(lines, "h") == expected and seconds < 10


# They're released together, and each goes to a place of its own.
def newer_readings_do_not_slow_a_herd(server):
    def upload_minutes(seconds):
        stamps = [stamp(second) for second in seconds]
        for i, deer in enumerate(DEER):
            client.upload({deer: [f"{each},44.9,{-110.2 + i / 100:.2f}" for each in stamps]})

    server.start()
    client = Client()
    for deer in DEER:
        client.upload({deer: [f"{stamp(0)},44.9,-110.2"]})
    upload_minutes(range(60, 6 * 3600 + 1, 60))

    criteria = "distance=100 min_duration=0 max_gap=3600 max_parting=86400"
    whole, _ = client.timed_search(f"HERD h {','.join(DEER)} {criteria}")
    assert [first for first, *_ in encounters(whole, "h")] == [stamp(0)] * 4950

    upload_minutes(range(6 * 3600 + 60, 6 * 3600 + DAYS * DAY + 1, 60))
    last = last_marker([line for line in whole if line.startswith("ENCOUNTER ")])
    check_continuing(client, last, whole, [])
    check_continuing(client, whole[0].split()[1], whole, encounters(whole, "h"))


# The goats visit the wolf at each midnight.
def nor_does_filling_in_a_track(server):
    server.start()
    client = Client()
    goats = [f"g{i:02}" for i in range(99)]
    seconds = range(0, 10 * DAY + 1, 300)
    client.upload({"wolf": [f"{stamp(second)},44.9,-110.2" for second in seconds]})
    visits = [f"{stamp(second)},44.9,{-110.1 if second % DAY else -110.2}" for second in seconds]
    for goat in goats:
        client.upload({goat: visits})

    criteria = "distance=100 min_duration=0 max_gap=2592000 max_parting=86400"
    whole, _ = client.timed_search(f"HERD h wolf {','.join(goats)} {criteria}")
    assert encounters(whole, "h") == [(stamp(0), stamp(10 * DAY), goat, "wolf") for goat in goats]

    log = [f"{stamp(second)},44.9,-110.2" for second in range(10 * DAY) if second % 300]
    client.upload({"wolf": log})
    check_continuing(client, whole[0].split()[1], whole, encounters(whole, "h"))


run([newer_readings_do_not_slow_a_herd, nor_does_filling_in_a_track])
