"""Starts the built server and talks to it, for the scripts. PROGRAM names it, and PORT is free."""
import contextlib
import json
import os
import resource
import socket
import subprocess
import time

PORT = int(os.environ["PORT"])
TOKEN = "0123456789abcdef0123456789abcdef"
COMMAND = [os.environ["PROGRAM"], "--listen", f"127.0.0.1:{PORT}"]
SETTINGS = {**os.environ, "LAB_TOKENS": f"ada:{TOKEN}"}
BUSY = "Closing: the server is busy. Please reconnect."
READING_TIME = 1.2  # seconds


@contextlib.contextmanager
def running_server(max_files=None, **settings):
    """Gives the server's process once it's listening, and kills it afterward."""

    def limit_files():
        resource.setrlimit(resource.RLIMIT_NOFILE, (max_files, max_files))

    process = subprocess.Popen(
        COMMAND,
        env={**SETTINGS, **settings},
        stdout=subprocess.PIPE,
        preexec_fn=limit_files if max_files else None,
    )
    try:
        assert process.stdout.readline().startswith(b"listening on")
        yield process
    finally:
        process.kill()
        process.wait()


def shut_down(process):
    process.terminate()
    assert process.wait(10) == 0


class Client:
    """Signs in, unless the server is busy. `reply` is always the last that was read."""

    def __init__(self, sign_in, address="127.0.0.1"):
        self.socket = socket.create_connection(("127.0.0.1", PORT), 30, (address, 0))
        self.file = self.socket.makefile("rw")
        if self.read() != BUSY:
            self.send(sign_in)

    def read(self):
        lines = []
        while (line := self.file.readline()) != "\n":
            assert line, "the server closed the connection"
            lines.append(line)
        self.reply = "".join(lines).strip()
        return self.reply

    def send(self, line):
        print(line, file=self.file, flush=True)
        return self.read()

    def answer(self, angle):
        time.sleep(READING_TIME)
        return self.send(f"point {angle}")

    def pace(self, steps):
        """Going to and fro makes the most routes, and so the largest session."""
        for _ in range(steps):
            assert self.send("back").startswith("You turn around"), self.reply


class Lab(Client):
    def __init__(self):
        super().__init__(f"lab {TOKEN}")

    def enroll(self, name):
        """Returns the participant's code."""
        return self.send(f"enroll {name}").split()[-1]

    def report(self, name):
        return json.loads(self.send(f"report {name}"))
