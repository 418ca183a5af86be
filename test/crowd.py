#!/usr/bin/env python3
"""Has one machine take all the connections that it can, and checks that others still take part."""
import contextlib
import os
import resource
import socket
import subprocess
import sys

PORT = int(os.environ["PORT"])
TOKEN = "0123456789abcdef0123456789abcdef"
BUSY = "Closing: the server is busy. Please reconnect."
GREEDY_ADDRESS = "127.0.0.9"


@contextlib.contextmanager
def server(data, files, memory):
    process = subprocess.Popen(
        [os.environ["PROGRAM"], "--listen", f"127.0.0.1:{PORT}"],
        env={**os.environ, "LAB_TOKENS": f"ada:{TOKEN}", "DATA": data, "STET_MEMORY": memory},
        stdout=subprocess.PIPE,
        preexec_fn=lambda: resource.setrlimit(resource.RLIMIT_NOFILE, (files, files)),
    )
    try:
        assert process.stdout.readline().startswith(b"listening on")
        yield
    finally:
        process.kill()
        process.wait()


class Client:
    def __init__(self, sign_in, address="127.0.0.1"):
        self.file = socket.create_connection(("127.0.0.1", PORT), 30, (address, 0)).makefile("rw")
        if self.read() != BUSY:
            self.send(sign_in)

    def read(self):
        lines = []
        while (line := self.file.readline()) != "\n":
            assert line, "the server closed the connection"
            lines.append(line)
        self.reply = "".join(lines).strip()
        return self.reply

    def send(self, line):
        print(line, file=self.file, flush=True)
        return self.read()


def enroll(names):
    lab = Client(f"lab {TOKEN}")
    return [lab.send(f"enroll {name}").split()[-1] for name in names]


def crowd_in(sign_in):
    """Opens connections until the server is busy, and returns them so that they stay open."""
    clients = []
    while (client := Client(sign_in, GREEDY_ADDRESS)).reply != BUSY:
        clients.append(client)
        assert len(clients) < 900, "the server never said that it was busy"
    return clients


def check_that_a_class_takes_part(codes):
    everyone = [Client(f"begin {code}", f"127.0.1.{i}") for i, code in enumerate(codes, 1)]
    for client in everyone:
        assert client.reply.startswith("Walk with"), client.reply
        assert client.send("back").startswith("You turn around"), client.reply


def one_machine_cannot_take_every_connection():
    with server("connections", files=256, memory="1G"):
        greedy, *others = enroll(f"p{i}" for i in range(21))
        crowd = crowd_in(f"begin {greedy}")
        check_that_a_class_takes_part(others)

        # A large class may still share one address, as it does through a tunnel.
        assert len(crowd) >= 100, len(crowd)


def one_machine_cannot_take_all_of_the_memory():
    with server("memory", files=1000, memory="64M"):
        greedy, *others = enroll(f"p{i}" for i in range(21))

        # Going to and fro makes the largest session, and each connection holds a copy.
        pacer = Client(f"begin {greedy}")
        for _ in range(4999):
            assert pacer.send("back").startswith("You turn around"), pacer.reply

        crowd = crowd_in(f"begin {greedy}")
        check_that_a_class_takes_part(others)
        assert Client(f"begin {greedy}").send("back").startswith("You turn around")
        assert len(crowd) >= 100, len(crowd)


def main():
    try:
        socket.create_server((GREEDY_ADDRESS, 0)).close()
    except OSError:
        with open(os.environ["SKIP_FILE"], "w") as reason:
            reason.write("this machine has only one loopback address")
        sys.exit(0)

    one_machine_cannot_take_every_connection()
    one_machine_cannot_take_all_of_the_memory()


if __name__ == "__main__":
    main()
