"""What the scripts in this folder share: the built server, a client, and reading its output.

The test runner sets PROGRAM and PORT, and starts each script in an empty folder. Each check is
given a Server of its own, so any can run alone: name it as the script's argument.
"""
import datetime
import functools
import itertools
import os
import shutil
import socket
import subprocess
import sys
import time

PORT = int(os.environ["PORT"])
TOKEN = "0123456789abcdef0123456789abcdef"
BO_TOKEN = "fedcba9876543210fedcba9876543210"
ANN_AND_BO = f"ann:{TOKEN},bo:{BO_TOKEN}"
UPLOAD_SIZE = 5_000
MAX_LINE_SIZE = 1 << 20
START = datetime.datetime(2020, 1, 1)


def stamp(second):
    return (START + datetime.timedelta(seconds=second)).isoformat() + "Z"


class Server:
    def __init__(self, folder):
        self.folder, self.process, self.settings = folder, None, {}

    def start(self, uploads=None, **settings):
        """Starts afresh, with just the tracks that the function `uploads` sends, if there is one.

        The settings are environment variables. Ann is the only customer, unless they have TOKENS.
        """
        self.discard()
        if uploads:
            shutil.copytree(folder_with(uploads), self.folder)
        self.settings = {"TOKENS": f"ann:{TOKEN}", **settings}
        self.restart()

    def restart(self):
        """Kills the server if it's running, and starts it on the same data."""
        self.kill()
        self.process = subprocess.Popen(
            [os.environ["PROGRAM"], "--listen", f"127.0.0.1:{PORT}", "--data", self.folder],
            env={**os.environ, **self.settings},
            stdout=subprocess.PIPE,
        )
        assert self.process.stdout.readline().startswith(b"listening on ")

    def kill(self):
        if self.process:
            self.process.kill()
            self.process.wait()

    def discard(self):
        self.kill()
        if os.path.exists(self.folder):
            shutil.rmtree(self.folder)


# Uploading is slow, so it's done once, and checks get copies of the data. The server is killed and
# not shut down, so those checks also show that confirmed uploads survive that.
@functools.cache
def folder_with(uploads):
    server = Server(uploads.__name__)
    try:
        server.start(TOKENS=ANN_AND_BO)
        uploads()
    finally:
        server.kill()
    return server.folder


class Client:
    def __init__(self, sign_in=True, token=TOKEN):
        self.socket = socket.create_connection(("127.0.0.1", PORT), timeout=60)
        self.lines = self.socket.makefile("r")
        if sign_in:
            reply = self.ask(f"AUTH {token}")
            assert reply == "OK", reply

    def send(self, line):
        self.socket.sendall(f"{line}\n".encode())

    def ask(self, line):
        self.send(line)
        return self.lines.readline().rstrip("\n")

    def close(self):
        self.socket.close()
        self.lines.close()

    def read_through(self, prefix):
        """Returns the lines up to and including the first that begins with `prefix`."""
        found = []
        for line in self.lines:
            found.append(line.rstrip("\n"))
            if line.startswith(prefix):
                return found
        raise AssertionError(f"the connection ended before {prefix!r}: {found[-1:]}")

    def upload(self, tracks):
        """Uploads each animal's readings, which all have to be new. The animals take turns."""
        for turn in itertools.zip_longest(*map(batches, tracks.values())):
            for animal, batch in zip(tracks, turn):
                if batch:
                    assert self.ask(f"UPLOAD {animal} {' '.join(batch)}") == f"OK {len(batch)}"

    def timed_search(self, request):
        """Runs a search to its end, and returns its lines and the seconds that it took."""
        began = time.monotonic()
        self.send(request)
        lines = self.read_through(("DONE ", "ERR ", "FAILED "))
        assert lines[-1].startswith("DONE "), lines[-1]
        return lines, time.monotonic() - began


def batches(readings):
    rest = iter(readings)
    while batch := list(itertools.islice(rest, UPLOAD_SIZE)):
        yield batch


def encounters(lines, search):
    """Returns each of that search's encounters: its two times, and in a herd the two names."""
    return [tuple(line.split()[2:-1]) for line in lines if line.startswith(f"ENCOUNTER {search} ")]


def last_marker(lines):
    return next(line for line in reversed(lines) if "/" in line).split()[-1]


def roll_of(lines):
    """Returns the roll from the reply that begins a herd search's lines."""
    return lines[0].split()[2]


def run(checks):
    by_name = {check.__name__: check for check in checks}
    for name in sys.argv[1:] or by_name:
        server, began = Server("data"), time.monotonic()
        try:
            by_name[name](server)
        finally:
            server.discard()
        print(f"{name}: {time.monotonic() - began:.2f} s", flush=True)
