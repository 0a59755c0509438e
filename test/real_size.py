#!/usr/bin/env python3
"""Checks the built server for what a simulation can't show: real sockets, sizes and timing.

UPLOADS is the number of full uploads for each animal.
"""
import os
import random
import socket
import struct
import time

from harness import (
    ANN_AND_BO, BO_TOKEN, MAX_LINE_SIZE, TOKEN, UPLOAD_SIZE, Client, encounters, last_marker, run,
    stamp,
)

READINGS = int(os.environ.get("UPLOADS", 40)) * UPLOAD_SIZE
CRITERIA = "distance=50 min_duration=0 max_gap=60"
OVER_4 = "ERR quota the limit is 4 connections"
CLEARING = "ERR clearing deleted tracks are still being removed, so try again later"

# The elk stays put. The wolf's collar records half a minute after the elk's, and it visits at
# every other reading, so it's within 50 meters for 2 seconds on each side of those.
VISITS = [(stamp(i * 60 + 28), stamp(i * 60 + 32)) for i in range(1, READINGS - 1, 2)]


def upload_visits():
    Client().upload({
        "elk": (f"{stamp(i * 60)},0,0" for i in range(READINGS)),
        "wolf": (f"{stamp(i * 60 + 30)},0,{0 if i % 2 else 0.01}" for i in range(READINGS)),
    })


def largest_upload_line(server):
    server.start()
    client = Client()
    line = "UPLOAD bear " + " ".join(f"{stamp(i)},0,0" for i in range(UPLOAD_SIZE))
    assert client.ask(f"{line} {stamp(-1)},0,0").startswith("ERR too_many_readings ")
    assert client.ask(line.ljust(MAX_LINE_SIZE)) == f"OK {UPLOAD_SIZE}"
    assert client.ask(line.ljust(MAX_LINE_SIZE + 1)) == "BYE too_long"

    server.restart()
    client = Client()
    client.send("TRACKS")
    assert client.read_through("TRACK ") == ["OK 1", f"TRACK bear {UPLOAD_SIZE}"]


def most_words_in_a_line(server):
    server.start()
    client = Client()
    line = "UPLOAD" + " x" * (MAX_LINE_SIZE // 2 - 3)
    assert client.ask(line).startswith("ERR too_many_readings ")


def search_after_closing_the_sending_side(server):
    server.start(upload_visits)
    client = Client()
    client.send(f"SEARCH s elk wolf {CRITERIA}")
    client.socket.shutdown(socket.SHUT_WR)
    assert encounters(client.read_through("DONE s"), "s") == VISITS
    assert client.lines.read() == ""


def cancel_a_running_search(server):
    server.start(upload_visits)
    client = Client()
    assert client.ask(f"SEARCH s elk wolf {CRITERIA}").startswith("OK ")
    first = client.read_through("PROGRESS s")
    client.send("CANCEL s")
    first += client.read_through(("OK ", "DONE "))
    assert first[-1].startswith("OK "), "the search ran to its end"

    assert client.ask(f"CONTINUE s {last_marker(first)}").startswith("OK ")
    assert encounters(first + client.read_through("DONE s"), "s") == VISITS


def searches_go_on_during_half_a_request(server):
    server.start(upload_visits)
    client = Client()
    client.socket.sendall(f"SEARCH s elk wolf {CRITERIA}\nTRA".encode())
    assert encounters(client.read_through("DONE s"), "s") == VISITS
    assert client.ask("CKS") == "OK 2"


def upload_without_reading_results(server):
    server.start(upload_visits)
    client = Client()
    client.send(f"SEARCH s elk wolf {CRITERIA}")
    time.sleep(0.5)  # By now the server is waiting for this client to read.
    for _ in range(3):
        client.send(f"UPLOAD elk {stamp(0)},0,0".ljust(MAX_LINE_SIZE))
    lines = client.read_through("DONE s")
    assert encounters(lines, "s") == VISITS and lines.count("OK 0") == 3


def busy_clients_do_not_block_another(server):
    server.start(upload_visits)
    Client().upload({"bear": (f"{stamp(i)},0,0" for i in range(UPLOAD_SIZE))})
    busy = [Client() for _ in range(4)]
    for client in busy:
        for i in range(64):
            client.send(f"SEARCH s{i} elk wolf distance=50 min_duration=9 max_gap=60")

    # Those 256 searches are over a minute's work.
    began = time.monotonic()
    other = Client()
    other.send(f"SEARCH s bear elk {CRITERIA}")
    assert encounters(other.read_through("DONE s"), "s") == [(stamp(0), stamp(UPLOAD_SIZE - 1))]
    assert time.monotonic() - began < 10

    for client in busy:
        client.close()


def shutdown_during_a_search(server):
    server.start(upload_visits)
    client = Client()
    client.send(f"SEARCH s elk wolf {CRITERIA}")
    first = client.read_through("PROGRESS s")
    server.process.terminate()
    first += client.read_through("BYE shutdown")
    assert server.process.wait(20) == 0

    server.restart()
    client = Client()
    client.send(f"CONTINUE s {last_marker(first)}")
    assert encounters(first + client.read_through("DONE s"), "s") == VISITS


def a_full_server_turns_away_only_the_newcomer(server):
    server.start(upload_visits, STET_MEMORY="256M")  # Half of that is room for 8 connections.
    admitted = [Client() for _ in range(8)]
    newcomer = Client(sign_in=False)
    assert newcomer.ask(f"AUTH {TOKEN}") == "BYE full"
    for client in admitted:
        assert client.ask("TRACKS") == "OK 2"


def one_customer_gets_half_of_the_connections(server):
    server.start(upload_visits, STET_MEMORY="256M", TOKENS=ANN_AND_BO)
    clients = [Client(sign_in=False) for _ in range(6)]
    for client in clients:
        client.send(f"AUTH {TOKEN}")
    replies = [client.lines.readline().rstrip("\n") for client in clients]
    assert sorted(replies) == [OVER_4] * 2 + ["OK"] * 4

    bo = Client(sign_in=False)
    assert bo.ask(f"AUTH {BO_TOKEN}") == "OK"
    for client, reply in zip(clients, replies):
        if reply == "OK":
            assert client.ask("TRACKS") == "OK 2"
        else:
            assert client.lines.read() == ""


ENDINGS = ["close", "close in a search", "reset", "reset in a search", "not a command", "too long"]


def end_a_connection(client, ending):
    if ending == "not a command":
        assert client.ask("HELLO").startswith("ERR unknown_command ")
    elif ending == "too long":
        assert client.ask("x" * (MAX_LINE_SIZE + 1)) == "BYE too_long"
    elif ending.endswith("in a search"):
        client.send(f"SEARCH s elk wolf {CRITERIA}")
        client.read_through("PROGRESS s")
    if ending.startswith("reset"):
        client.socket.setsockopt(socket.SOL_SOCKET, socket.SO_LINGER, struct.pack("ii", 1, 0))
    client.close()


# It makes no difference whether it's the customer's limit or the server's room that's used up.
def an_ended_connection_stops_counting(server):
    for tokens, others, refusal in [
        (ANN_AND_BO, [TOKEN] * 3, OVER_4),
        (ANN_AND_BO, [TOKEN] * 3 + [BO_TOKEN] * 4, "BYE full"),
        (f"ann:{TOKEN}", [TOKEN] * 7, "BYE full"),
    ]:
        server.start(upload_visits, STET_MEMORY="256M", TOKENS=tokens)
        kept = [Client(token=token) for token in others]
        for ending in ENDINGS * 25:
            end_a_connection(Client(), ending)

        kept.append(Client())
        assert Client(sign_in=False).ask(f"AUTH {TOKEN}") == refusal


def a_connection_closed_in_a_search_makes_way_at_once(server):
    server.start(STET_MEMORY="256M", TOKENS=ANN_AND_BO)
    kept, client = [Client() for _ in range(3)], Client()
    for animal in "xy":
        latitudes = (44.9 + random.random() / 300 for _ in range(100_000))
        readings = (f"{stamp(i * 30)},{north:.7f},-110.2" for i, north in enumerate(latitudes))
        client.upload({animal: readings})

    for _ in range(100):
        assert client.ask("SEARCH s x y distance=5 min_duration=0 max_gap=60").startswith("OK ")
        client.close()
        client = Client()

    began = time.monotonic()
    assert Client(sign_in=False).ask(f"AUTH {TOKEN}") == OVER_4
    assert time.monotonic() - began < 1
    assert Client(sign_in=False).ask(f"AUTH {BO_TOKEN}") == "OK"


def a_deleted_track_counts_toward_the_10_000(server):
    server.start(upload_visits, TOKENS=f"cy:{TOKEN}")  # Ann's tracks don't count toward Cy's limit.
    client = Client()
    for first in range(0, 10_000, 100):
        client.send("\n".join(f"UPLOAD a{first + i} {stamp(0)},0,0" for i in range(100)))
        assert [client.lines.readline() for _ in range(100)] == ["OK 1\n"] * 100

    server.restart()  # Nothing is cleared away in the next 5 seconds.
    client = Client()
    assert client.ask("DELETE a0") == "OK"
    upload_new = f"UPLOAD new {stamp(0)},0,0"
    assert client.ask(upload_new) == CLEARING
    assert client.ask(f"UPLOAD a1 {stamp(1)},0,0") == "OK 1"

    deadline = time.monotonic() + 60
    while (reply := client.ask(upload_new)) == CLEARING and time.monotonic() < deadline:
        time.sleep(0.1)
    assert reply == "OK 1"
    assert client.ask(f"UPLOAD another {stamp(0)},0,0") == "ERR quota the limit is 10000 tracks"


run([
    largest_upload_line,
    most_words_in_a_line,
    search_after_closing_the_sending_side,
    cancel_a_running_search,
    searches_go_on_during_half_a_request,
    upload_without_reading_results,
    busy_clients_do_not_block_another,
    shutdown_during_a_search,
    a_full_server_turns_away_only_the_newcomer,
    one_customer_gets_half_of_the_connections,
    an_ended_connection_stops_counting,
    a_connection_closed_in_a_search_makes_way_at_once,
    a_deleted_track_counts_toward_the_10_000,
])
