#!/usr/bin/env python3
"""Checks that the built server keeps every connection when all of them are as busy as they may be.

READINGS is how many Ann stores for each of 100 animals. slow/full_size.sh runs this with more.
"""
import concurrent.futures
import os
import random
import time

from harness import ANN_AND_BO, BO_TOKEN, MAX_LINE_SIZE, TOKEN, Client, run, stamp

READINGS = int(os.environ.get("READINGS", 10_000))
MEGABYTES = int(os.environ.get("MEGABYTES", 64))
SECONDS = int(os.environ.get("SECONDS_BUSY", 2))
DEER = [f"d{i:02}" for i in range(100)]
CRITERIA = "distance=5 min_duration=0 max_gap=60 max_parting=86400"
RESULTS = ("ENCOUNTER ", "PROGRESS ")


def upload_herds():
    rng = random.Random(1)
    places = [
        f",{44.9 + rng.random() / 300:.7f},{-110.2 + rng.random() / 300:.7f}" for _ in range(50_000)
    ]
    for token, count in [(TOKEN, READINGS), (BO_TOKEN, 10_000)]:
        times = [stamp(i * 30) for i in range(count)]
        tracks = {deer: (when + rng.choice(places) for when in times) for deer in DEER}
        Client(token=token).upload(tracks)


def keep_busy(client, requests, seconds):
    client.send("\n".join(requests))
    started, done, deadline = 0, 0, time.monotonic() + seconds
    while started < len(requests) or (done < started and time.monotonic() < deadline):
        line = client.lines.readline()
        assert line.startswith(("OK ", "DONE ", *RESULTS)), line
        started += line.startswith("OK ")
        done += line.startswith("DONE ")

    client.send("TRACKS")
    lines = client.read_through("OK ")
    assert lines.pop() == "OK 100" and all(line.startswith(("DONE ", *RESULTS)) for line in lines)


def fill_the_server(megabytes, requests, seconds):
    clients = [Client(token=token) for token in [TOKEN, BO_TOKEN] for _ in range(megabytes // 64)]
    with concurrent.futures.ThreadPoolExecutor(len(clients)) as pool:
        list(pool.map(lambda client: keep_busy(client, requests, seconds), clients))
    for client in clients:
        client.close()


def every_connection_runs_all_the_searches_that_it_may(server):
    server.start(upload_herds, TOKENS=ANN_AND_BO, STET_MEMORY=f"{MEGABYTES}M")
    herds = [f"HERD h{i} {','.join(DEER)} {CRITERIA}" for i in range(4)]
    pairs = [f"SEARCH s{i} {DEER[i]} d99 {CRITERIA}" for i in range(60)]
    fill_the_server(MEGABYTES, herds + pairs, SECONDS)


def draw_searches(rng):
    def criteria():
        max_gap, max_parting = rng.choice([60, 10**9]), rng.choice([0, 600, 86400, 86400, 86400])
        return f"distance=5 min_duration=0 max_gap={max_gap} max_parting={max_parting}"

    def lists():
        deer = rng.sample(DEER, rng.choice([2, 25, 100, 100, 100]))
        split = rng.choice([1, len(deer) // 2, len(deer)])
        return f"{','.join(deer[:split])} {','.join(deer[split:])}"

    herd_count = rng.choice([1, 2, 3, 4, 4])
    requests = [f"HERD h{i} {lists()} {criteria()}" for i in range(herd_count)]
    for i in range(rng.choice([0, 30, 64 - herd_count])):
        requests.append(f"SEARCH s{i} {' '.join(rng.sample(DEER, 2))} {criteria()}")
    rng.shuffle(requests)
    requests[-1] = requests[-1].ljust(rng.choice([0, MAX_LINE_SIZE]))
    return requests


def peak_megabytes(server):
    with open(f"/proc/{server.process.pid}/status") as status:
        return next(int(line.split()[1]) for line in status if line.startswith("VmHWM:")) / 1024


# That's what is left for each connection once the store has taken all that it will.
def whatever_it_searches_a_connection_takes_under_9_mb(server):
    server.start(upload_herds, TOKENS=ANN_AND_BO, STET_MEMORY="256M")
    for token in [TOKEN, BO_TOKEN]:  # This fills the store's cache.
        client = Client(token=token)
        for a, b in zip(DEER[:50], DEER[50:]):
            client.send(f"SEARCH s {a} {b} distance=0 min_duration=9 max_gap=60")
            client.read_through("DONE s")
        client.close()

    idle, rng = peak_megabytes(server), random.Random(1)
    for _ in range(10):
        fill_the_server(256, draw_searches(rng), 2)
    each = (peak_megabytes(server) - idle) / 8
    print(f"  {each:.1f} MB for each connection")
    assert each < 9


run([
    whatever_it_searches_a_connection_takes_under_9_mb,
    every_connection_runs_all_the_searches_that_it_may,
])
