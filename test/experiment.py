#!/usr/bin/env python3
"""Runs the built server with participants who know only what they read.

Each draws its own chart of the corridors and adds up its own steps, so the walked directions that
it points in owe nothing to the server's arithmetic.
"""
import json
import math
import os
import re
import socket
import subprocess
import time
from collections import deque
from concurrent.futures import ThreadPoolExecutor

PORT = int(os.environ["PORT"])
TOKEN = "0123456789abcdef0123456789abcdef"
COMMAND = [os.environ["PROGRAM"], "--listen", f"127.0.0.1:{PORT}"]
SETTINGS = {**os.environ, "LAB_TOKENS": f"ada:{TOKEN}"}
WAYS = ["forward", "right", "back", "left"]  # by quarter turns clockwise
READING_TIME = 1.2  # seconds
TOO_SOON = "Refused: that came too soon. Read the question, then answer."

# Copied by hand from the drawing: steps east, steps north, and the bearing of the way out.
MAP = {
    "fountain": (2, 0, 180), "well": (4, 0, 180), "clock": (6, -2, 0),
    "statue": (4, -3, 270), "piano": (1, -5, 90), "telescope": (6, -4, 180),
}


def start_server():
    server = subprocess.Popen(COMMAND, env=SETTINGS, stdout=subprocess.PIPE)
    assert server.stdout.readline().startswith(b"listening on")
    return server


class Client:
    def __init__(self, sign_in):
        self.socket = socket.create_connection(("127.0.0.1", PORT), timeout=30)
        self.file = self.socket.makefile("rw")
        self.read()
        self.send(sign_in)

    def read(self):
        lines = []
        while (line := self.file.readline()) != "\n":
            assert line, "the server closed the connection"
            lines.append(line)
        self.reply = "".join(lines).strip()
        return self.reply

    def send(self, line):
        print(line, file=self.file, flush=True)
        return self.read()

    def answer(self, angle):
        time.sleep(READING_TIME)
        return self.send(f"point {angle}")

    def enroll(self, name):
        return self.send(f"enroll {name}").split()[-1]


def map_angle(start, end):
    (x, y, facing), (to_x, to_y, _) = MAP[start], MAP[end]
    return round(math.degrees(math.atan2(to_x - x, to_y - y)) - facing) % 360


def walked_angle(moves):
    heading, x, y = 2, 0, 0  # A route begins facing its landmark, and the way out is along y.
    for move in moves:
        heading = (heading + WAYS.index(move)) % 4
        x, y = x + [0, 1, 0, -1][heading], y + [1, 0, -1, 0][heading]
    return round(math.degrees(math.atan2(x, y))) % 360


def gap(a, b):
    return min((a - b) % 360, (b - a) % 360)


class Participant(Client):
    """Knows a place by its description. An exit is a place, and which of its sides to leave by."""

    def __init__(self, code):
        super().__init__(f"begin {code}")
        self.place, self.heading = self.surroundings()[0], 0
        self.exits = {self.place: [2]}
        self.passages = {}  # from an exit to (place reached, heading there, steps)
        self.routes, self.landmark, self.moves = [], "statue", []
        self.led_walks = 0

    def surroundings(self):
        place, ways = re.search(r"^(.*) Exits: (.*)\.$", self.reply, re.M).groups()
        return place, [WAYS.index(way.split()[0]) for way in ways.split(", ")]

    def leave_by(self, side):
        """Follows a corridor to the next junction or landmark."""
        turn, steps = (side - self.heading) % 4, 0
        while True:
            assert self.send(WAYS[turn]).startswith("You"), self.reply
            self.moves.append(WAYS[turn])
            steps += 1
            if met := re.search(r"(?:ends at a \w+|found the|reached the) (\w+)", self.reply):
                self.routes.append((self.landmark, met[1], self.moves))
                self.landmark, self.moves = met[1], []
            self.led_walks += "You've reached" in self.reply
            if "Question" in self.reply:
                return
            place, turns = self.surroundings()
            if "bare stone" not in place:
                break
            turn = next(turn for turn in turns if turn != 2)

        # At the end of a new corridor, a known junction's shape shows which side this is.
        sides = lambda heading: sorted((heading + turn) % 4 for turn in turns)
        known = self.exits.setdefault(place, sides(0))
        heading = next(heading for heading in range(4) if sides(heading) == known)
        _, heading, _ = self.passages.get((self.place, side), (place, heading, steps))
        self.passages[self.place, side] = (place, heading, steps)
        self.passages[place, (heading + 2) % 4] = (self.place, (side + 2) % 4, steps)
        self.place, self.heading = place, heading

    def first_side_toward(self, is_goal):
        best, queue = {self.place: (0, None)}, deque([self.place])
        while queue:
            place = queue.popleft()
            distance, first = best[place]
            for side in self.exits[place]:
                if (place, side) in self.passages:
                    far, _, steps = self.passages[place, side]
                    if far not in best or distance + steps < best[far][0]:
                        best[far] = (distance + steps, side if first is None else first)
                        queue.append(far)
        return min(best[place] for place in best if is_goal(place))[1]

    def untried(self, place):
        return [side for side in self.exits[place] if (place, side) not in self.passages]

    def learn(self):
        while "Question" not in self.reply:
            if target := re.search(r"Find the (\w+)", self.reply):
                self.leave_by(self.first_side_toward(lambda place: target[1] in place))
            elif direction := re.search(r"Next: (\w+)", self.reply):
                self.leave_by((self.heading + WAYS.index(direction[1])) % 4)
            elif "any dead end" in self.reply:
                self.leave_by(self.first_side_toward(lambda place: "ends at" in place))
            else:
                self.explore()

    def explore(self):
        # A crossroads looks the same from every side, so try all of its exits before any others.
        unfinished = [place for place in self.exits if self.untried(place)]
        goals = [place for place in unfinished if len(self.exits[place]) == 4] or unfinished
        if self.place in goals:
            self.leave_by(self.untried(self.place)[0])
        else:
            self.leave_by(self.first_side_toward(lambda place: place in goals))

    def angles(self, start, end):
        walks = [moves for a, b, moves in self.routes if (a, b) == (start, end)]
        return {"map": map_angle(start, end), "walked": walked_angle(min(walks[::-1], key=len))}

    def point(self, explanation):
        while asked := re.search(r"back to the (\w+),.*Which way is the (\w+),", self.reply, re.S):
            assert self.send("forward").startswith("Refused: you can't move")
            assert self.answer(self.angles(*asked.groups())[explanation]).startswith("Noted."), self.reply
        assert "Thank you" in self.reply


def take_part(code, explanation):
    participant = Participant(code)
    participant.learn()
    participant.point(explanation)
    return participant


def check_report(report, participant, explanation):
    assert report["phase"] == "finished" and report["closer_to"] == explanation, report
    took_shortcut = any(search["steps"] < search["shortest_ordinary"] for search in report["searches"])
    assert report["finding"] == (explanation if took_shortcut or explanation == "walked" else "map_or_route"), report
    assert report[f"mean_{explanation}_error"] == 0 and report["mean_control_error"] == 0, report
    kinds = [answer.get("is_control") for answer in report["answers"]]
    assert kinds.count(None) >= 4 and kinds.count(True) == 6, report
    assert [(r["from"], r["to"], r["moves"].split()) for r in report["routes"]] == participant.routes
    led = participant.led_walks
    unled = len(participant.routes) - led
    assert led <= 16 and [r.get("was_led") for r in report["routes"]] == [None] * unled + [True] * led
    for answer in report["answers"]:
        angles = participant.angles(answer["route"]["from"], answer["route"]["to"])
        if "is_control" in answer:
            assert gap(*angles.values()) == 0 and not answer["route"]["joins_at"], answer
        else:
            assert gap(*angles.values()) >= 45 and answer["route"]["joins_at"], answer
        for name, angle in angles.items():
            assert answer[f"{name}_error"] == gap(angles[explanation], angle), answer


def check_table(lab):
    """Makes the table again from the list and the reports."""
    angles = ["pointed", "map_angle", "walked_angle", "map_error", "walked_error"]
    lines = [["name", "phase", "finding", "number", "kind", "from", "to", "was_led", *angles]]
    for name in [line.split()[0] for line in lab.send("list").splitlines()]:
        report = json.loads(lab.send(f"report {name}"))
        for number, answer in enumerate(report["answers"], 1):
            kind, route = "control" if "is_control" in answer else "test", answer["route"]
            lines.append([
                name, report["phase"], report.get("finding", ""), number, kind, route["from"], route["to"],
                json.dumps("was_led" in route), *(answer[angle] for angle in angles),
            ])
    assert lab.send("results").splitlines() == [",".join(map(str, line)) for line in lines]


def check_typing_ahead(lab):
    hasty = Participant(lab.enroll("hasty"))
    hasty.learn()
    assert hasty.answer("10\npoint 10").startswith("Noted.\nQuestion 2")
    assert hasty.read().startswith(f"{TOO_SOON}\nQuestion 2")

    # A client that has stopped sending, as one at the end of a pipe does, still gets its reply.
    time.sleep(READING_TIME)
    hasty.socket.sendall(b"point 20\n")
    hasty.socket.shutdown(socket.SHUT_WR)
    assert hasty.read().startswith("Noted.\nQuestion 3")
    assert [answer["pointed"] for answer in json.loads(lab.send("report hasty"))["answers"]] == [10, 20]


def check_answers_that_come_too_soon(lab):
    """The second line is a packet of its own, so it may come after the first one's reply."""
    eager = Participant(lab.enroll("eager"))
    eager.learn()
    for number, gap in enumerate([0, 0, 0.03], 2):
        time.sleep(READING_TIME)
        eager.socket.sendall(b"point 10\n")
        time.sleep(gap)
        eager.socket.sendall(b"point 20\n")
        assert eager.read().startswith(f"Noted.\nQuestion {number} "), eager.reply
        assert eager.read().startswith(f"{TOO_SOON}\nQuestion {number} "), eager.reply
    assert [answer["pointed"] for answer in json.loads(lab.send("report eager"))["answers"]] == [10] * 3


def check_the_largest_session():
    """Going to and fro for the whole quota of steps makes the most routes, and the largest report."""
    lab = Client(f"lab {TOKEN}")
    pacer = Client(f"begin {lab.enroll('pacer')}")
    for _ in range(5000):
        assert pacer.send("back").startswith("You turn around")
    assert pacer.send("back").startswith("Refused: your session is over")
    excused = lab.send("report pacer")
    assert lab.send("stop pacer") == "Refused: pacer's session is already over."
    assert lab.send("report pacer") == excused


def check_the_largest_stop():
    """One step short of the quota is the largest session that can be stopped."""
    lab = Client(f"lab {TOKEN}")
    leaver = Client(f"begin {lab.enroll('leaver')}")
    for _ in range(4999):
        assert leaver.send("back").startswith("You turn around")
    assert lab.send("stop leaver") == "Stopped leaver."
    assert leaver.send("back").startswith("Refused: your session is over")


def main():
    server = start_server()
    try:
        lab = Client(f"lab {TOKEN}")
        explanations = ["map", "walked"] * 15
        codes = [lab.enroll(f"p{i}") for i in range(len(explanations))]
        with ThreadPoolExecutor(len(codes) + 2) as pool:
            largest = [pool.submit(check_the_largest_session), pool.submit(check_the_largest_stop)]
            participants = list(pool.map(take_part, codes, explanations))
        for check in largest:
            check.result()

        assert any(participant.led_walks for participant in participants)
        check_typing_ahead(lab)
        check_answers_that_come_too_soon(lab)

        server.kill()
        server.wait()
        server = start_server()
        lab = Client(f"lab {TOKEN}")
        for i, participant in enumerate(participants):
            check_report(json.loads(lab.send(f"report p{i}")), participant, explanations[i])
        report = json.loads(lab.send("report pacer"))
        assert report["phase"] == "excused" and len(report["routes"]) == 2500
        report = json.loads(lab.send("report leaver"))
        assert report["phase"] == "stopped" and report["steps"] == 4999
        check_table(lab)

        # The results and the codes are hidden from this machine's other users.
        saved = [entry.path for entry in os.scandir("data")]
        assert saved and all(os.stat(path).st_mode & 0o077 == 0 for path in saved), saved

        server.terminate()
        assert server.wait(10) == 0
    finally:
        server.kill()


if __name__ == "__main__":
    main()
