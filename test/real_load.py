#!/usr/bin/env python3
"""Checks that the built server keeps every connection when all of them are as busy as they may be.

READINGS is how many Ann stores for each of 100 animals. slow/busy_server.sh runs this with more.
"""
import concurrent.futures
import os
import random
import sys
import time

sys.dont_write_bytecode = True
from real_size import BO_TOKEN, TOKEN, UPLOAD_SIZE, Client, kill_and_restart, run, stamp

READINGS = int(os.environ.get("READINGS", 10_000))
MEGABYTES = int(os.environ.get("MEGABYTES", 64))
SECONDS = int(os.environ.get("SECONDS_BUSY", 5))
DEER = [f"d{i:02}" for i in range(100)]
CRITERIA = "distance=5 min_duration=0 max_gap=60 max_parting=86400"
TOKENS = f"ann:{TOKEN},bo:{BO_TOKEN}"
RESULTS = ("ENCOUNTER ", "PROGRESS ")

rng = random.Random(1)


def upload_herds():
    kill_and_restart(TOKENS=TOKENS)
    places = [
        f",{44.9 + rng.random() / 300:.7f},{-110.2 + rng.random() / 300:.7f}" for _ in range(50_000)
    ]
    for token, count in [(TOKEN, READINGS), (BO_TOKEN, 10_000)]:
        client = Client(token=token)
        for first in range(0, count, UPLOAD_SIZE):
            times = [stamp(i * 30) for i in range(first, first + UPLOAD_SIZE)]
            for deer in DEER:
                readings = map(str.__add__, times, rng.choices(places, k=UPLOAD_SIZE))
                assert client.ask(f"UPLOAD {deer} {' '.join(readings)}") == f"OK {UPLOAD_SIZE}"


def keep_busy(client, requests):
    client.send("\n".join(requests))
    started, done, deadline = 0, 0, time.monotonic() + SECONDS
    while started < len(requests) or (done < started and time.monotonic() < deadline):
        line = client.lines.readline()
        assert line.startswith(("OK ", "DONE ", *RESULTS)), line
        started += line.startswith("OK ")
        done += line.startswith("DONE ")

    client.send("TRACKS")
    lines = client.read_through("OK ")
    assert lines.pop() == "OK 100" and all(line.startswith(("DONE ", *RESULTS)) for line in lines)


def fill_the_server(make_requests):
    clients = [Client(token=token) for token in [TOKEN, BO_TOKEN] for _ in range(MEGABYTES // 64)]
    with concurrent.futures.ThreadPoolExecutor(len(clients)) as pool:
        list(pool.map(keep_busy, clients, [make_requests() for _ in clients]))
    for client in clients:
        client.close()


def every_connection_runs_all_the_searches_that_it_may():
    kill_and_restart(TOKENS=TOKENS, STET_MEMORY=f"{MEGABYTES}M")
    herds = [f"HERD h{i} {','.join(DEER)} {CRITERIA}" for i in range(4)]
    pairs = [f"SEARCH s{i} {DEER[i]} d99 {CRITERIA}" for i in range(60)]
    fill_the_server(lambda: herds + pairs)


run([upload_herds, every_connection_runs_all_the_searches_that_it_may])
