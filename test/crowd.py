#!/usr/bin/env python3
"""Has one machine take all the connections that it can, and checks that others still take part."""
import os
import socket
import sys

from harness import BUSY, Client, Lab, running_server

GREEDY_ADDRESS = "127.0.0.9"


def enroll(names):
    lab = Lab()
    return [lab.enroll(name) for name in names]


def crowd_in(sign_in):
    """Opens connections until the server is busy, and returns them so that they stay open."""
    clients = []
    while (client := Client(sign_in, GREEDY_ADDRESS)).reply != BUSY:
        clients.append(client)
        assert len(clients) < 900, "the server never said that it was busy"
    return clients


def check_that_a_class_takes_part(codes):
    everyone = [Client(f"begin {code}", f"127.0.1.{i}") for i, code in enumerate(codes, 1)]
    for client in everyone:
        assert client.reply.startswith("Walk with"), client.reply
        assert client.send("back").startswith("You turn around"), client.reply


def one_machine_cannot_take_every_connection():
    with running_server(max_files=256, DATA="connections", STET_MEMORY="1G"):
        greedy, *others = enroll(f"p{i}" for i in range(21))
        crowd = crowd_in(f"begin {greedy}")
        check_that_a_class_takes_part(others)

        # A large class may still share one address, as it does through a tunnel.
        assert len(crowd) >= 100, len(crowd)


def one_machine_cannot_take_all_of_the_memory():
    with running_server(max_files=1000, DATA="memory", STET_MEMORY="64M"):
        greedy, *others = enroll(f"p{i}" for i in range(21))

        # Each of their connections holds a copy of this session, which is the largest.
        pacer = Client(f"begin {greedy}")
        pacer.pace(4999)

        crowd = crowd_in(f"begin {greedy}")
        check_that_a_class_takes_part(others)
        assert Client(f"begin {greedy}").send("back").startswith("You turn around")
        assert len(crowd) >= 100, len(crowd)


def main():
    try:
        socket.create_server((GREEDY_ADDRESS, 0)).close()
    except OSError:
        with open(os.environ["SKIP_FILE"], "w") as reason:
            reason.write("this machine has only one loopback address")
        sys.exit(0)

    one_machine_cannot_take_every_connection()
    one_machine_cannot_take_all_of_the_memory()


if __name__ == "__main__":
    main()
