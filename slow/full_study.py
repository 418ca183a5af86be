#!/usr/bin/env python3
"""Fills a study on the built server, and reads its table meanwhile and at the end.

Everyone has the longest name and the most questions, and a few also take nearly the most steps. It
takes some minutes, so run it by hand, after `stet build`:

    slow/full_study.py tmp/main
"""
import os
import pathlib
import re
import sys
import tempfile
import time
from concurrent.futures import ThreadPoolExecutor, wait

os.environ.update(PROGRAM=os.path.abspath(sys.argv[1]), PORT=os.environ.get("PORT", "7001"))
sys.path.insert(0, str(pathlib.Path(__file__).resolve().parent.parent / "test"))
from harness import Client, Lab, running_server

PEOPLE, MOST_QUESTIONS = 10_000, 17

# A shortest way from each landmark to each of the others, in this order.
LANDMARKS = ["statue", "fountain", "well", "clock", "piano", "telescope"]
ROWS = [
    "brrllfr brrlf brrlrfr bllrrff bllrlfl",
    "blfrrll blfl blfffr blffffffr brfff",
    "bfrll brfr blfr blffffr brfffff",
    "blflrll blfffr blfr brffr blfffffff",
    "bffllrr bffffrffl blffffr blffl bffffl",
    "brfrlrr bfffl bfffffl bfffffffr brffff",
]
WAYS = {
    start: dict(zip([end for end in LANDMARKS if end != start], row.split(), strict=True))
    for start, row in zip(LANDMARKS, ROWS, strict=True)
}

# This walks every corridor, each pair that can give a test, and six pairs that will do for controls.
TOUR = """statue fountain piano fountain telescope fountain well piano well telescope well clock piano
    clock telescope clock statue piano telescope statue""".split()


class Hurried(Client):
    here = "statue"

    def walk(self, moves):
        self.send("\n".join(moves))
        for _ in moves[1:]:
            self.read()

    def go_to(self, landmark):
        self.walk(WAYS[self.here][landmark])
        self.here = landmark


def take_part(name, code, noted):
    person = Hurried(f"begin {code}")
    if int(name) % 1000 == 0:
        for _ in range(45):
            person.walk("b" * 100)
    for landmark in TOUR[1:]:
        person.go_to(landmark)
    while target := re.search(r"Find the (\w+)", person.reply):
        person.walk("bb")  # Otherwise two searches in a row could give a pair a second direction.
        person.go_to(target[1])
    for number in range(1, MOST_QUESTIONS + 1):
        assert f"Question {number} of {MOST_QUESTIONS}." in person.reply, person.reply
        assert person.answer(number).startswith("Noted."), person.reply
        noted.append((name, number))
    person.send("quit")


def check_table(lab, noted):
    """Returns how many answers the table has. Each one's angle was its number."""
    due = set(noted)
    began = time.monotonic()
    table = lab.send("results")
    taken = time.monotonic() - began
    lines = [line.split(",") for line in table.splitlines()[1:]]
    answers = [(line[0], int(line[3])) for line in lines]
    print(f"{len(answers)} answers, {len(table)} bytes, {taken:.2f} s", flush=True)
    assert taken <= 10 and answers == sorted(set(answers)) and due <= set(answers)

    # Someone is finished, and has a finding, just if the same table has their last answer.
    finished = {name for name, number in answers if number == MOST_QUESTIONS}
    for name, phase, finding, number, *_, pointed, _, _, _, _ in lines:
        assert (phase == "finished") == (finding != "") == (name in finished) and pointed == number
    return len(answers)


def main():
    with running_server():
        lab, noted = Lab(), []
        codes = {name: lab.enroll(name) for name in (f"{i:040}" for i in range(PEOPLE))}
        with ThreadPoolExecutor(700) as pool:
            sessions = [pool.submit(take_part, name, code, noted) for name, code in codes.items()]
            while wait(sessions, timeout=20).not_done:
                check_table(lab, noted)
        for session in sessions:
            session.result()
        assert check_table(lab, noted) == PEOPLE * MOST_QUESTIONS
        before = lab.reply

    # That server was killed, so this one has only what was saved.
    with running_server():
        lab = Lab()
        check_table(lab, noted)
        assert lab.reply == before


if __name__ == "__main__":
    with tempfile.TemporaryDirectory() as folder:
        os.chdir(folder)
        main()
