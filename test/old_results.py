#!/usr/bin/env python3
"""Starts the built server on results that earlier versions saved.

results_from_first_version.tar.xz has that version's data folder, with one person who is searching,
one who is halfway through the pointing and one who has finished. Beside it, expected.json has their
codes, and the reports and remaining questions that the same version gave.

results_before_controls.tar.xz has the same from the last version without controls, except that its
learner is partway through a led walk.

results_before_stopping.tar.xz is that folder after the last version without `stop` ran on it, and
added someone who is searching, someone who is pointing and someone who has finished. Its
expected.json has the codes, the list, the reports and the table.

results_before_map_or_route.tar.xz has all of those from the last version without that finding. p1
and p2 pointed along the map angle, and only p2 took a shortcut. p3 always typed `point 0`. Someone
who is halfway has yet to be asked from the fountain to the piano, which they walked in two
directions, once with a look at the telescope.
"""
import contextlib
import json
import os
import pathlib
import re
import shutil
import subprocess
import tarfile

from harness import COMMAND, SETTINGS, Client, Lab, running_server, shut_down
from participant import Participant

# Counted by hand on the drawing. For any other pair, no join is a shortcut.
LONGER_WITHOUT_JOINS = {
    frozenset([one, other]): steps
    for one, steps in [("fountain", 12), ("well", 10), ("clock", 12)]
    for other in ["piano", "telescope"]
}


def with_finding(old):
    """Someone who finished before there were controls is unchecked."""
    return {**old, "finding": "unchecked"} if old["phase"] == "finished" else old


def check_that_searches_are_judged_again(report, old):
    """The rest of a first-version report is as it was, apart from the finding that it may gain."""
    for search, old_search in zip(report["searches"], old["searches"], strict=True):
        ordinary = LONGER_WITHOUT_JOINS.get(frozenset([search["from"], search["to"]]), search["shortest"])
        judged_again = {"shortest_ordinary": ordinary, "was_direct": search["steps"] <= ordinary + 2}
        assert search == {**old_search, **judged_again}, search
    assert {**report, "searches": None} == {**with_finding(old), "searches": None}, report


def check_that_only_findings_changed(lab, old, **findings):
    table = old["results"]
    for name, report in old["reports"].items():
        if name in findings:
            table = table.replace(f"{name},finished,{report['finding']},", f"{name},finished,{findings[name]},")
            report = {**report, "finding": findings[name]}
        assert lab.report(name) == report, name
    assert lab.send("list") == old["list"] and lab.send("results") == table


def check_that_old_answers_are_tests(lab, reports):
    lines = [line.split(",") for line in lab.send("results").splitlines()[1:]]
    assert [line[:5] for line in lines] == [
        [name, old["phase"], with_finding(old).get("finding", ""), str(i + 1), "test"]
        for name, old in sorted(reports.items())
        for i in range(len(old["answers"]))
    ], lines


def check_that_both_kinds_are_asked(lab, name, participant):
    while "Question" in participant.reply:
        assert participant.answer(0).startswith("Noted."), participant.reply
    report = lab.report(name)
    kinds = [answer.get("is_control") for answer in report["answers"]]
    assert report["phase"] == "finished" and kinds.count(None) >= 4 and kinds.count(True) == 6, report


def check_that_the_searcher_finishes(lab, code):
    # They're two steps into the best ordinary way from the clock to the telescope.
    searcher = Client(f"begin {code}")
    for move in "flrlflrlfl":
        searcher.send(move)
    assert "You found the telescope! That was a good route." in searcher.reply, searcher.reply

    # They go on with someone else's chart.
    scout = Participant(lab.enroll("scout"))
    scout.learn()
    searcher = Participant(code)
    searcher.exits, searcher.passages = scout.exits, scout.passages
    searcher.learn()
    check_that_both_kinds_are_asked(lab, "searcher", searcher)


def check_that_the_led_walk_is_finished(lab, code, directions):
    led = Client(f"begin {code}")
    for direction in directions:
        assert led.reply.endswith(f"Next: {direction}."), led.reply
        led.send(direction)
    assert "You've reached the clock" in led.reply, led.reply

    # They had already gone from the telescope to the clock by the piano, in another direction. So
    # that walk gave no test, and they're led on.
    assert "Follow the directions" in led.reply, led.reply
    while direction := re.search(r"Next: (\w+)", led.reply):
        led.send(direction[1])
    check_that_both_kinds_are_asked(lab, "led", led)
    report = lab.report("led")
    assert ("telescope", "clock") not in [(a["route"]["from"], a["route"]["to"]) for a in report["answers"]]
    assert sum("was_led" in route for route in report["routes"]) <= 16, report


def answer_the_remaining_questions(lab, old):
    """Checks that they're the old version's, and returns the finished report."""
    halfway = Client(f"begin {old['codes']['halfway']}")
    for question in old["remaining_questions"]:
        assert halfway.reply == question, halfway.reply
        halfway.answer(0)
    assert "Thank you" in halfway.reply
    return lab.report("halfway")


def check_stopping(lab, old, name, **added):
    assert lab.send(f"stop {name}") == f"Stopped {name}."
    assert lab.report(name) == {**old["reports"][name], "phase": "stopped", **added}
    assert Client(f"begin {old['codes'][name]}").reply.startswith("That's the end of the study.")


def read_everything():
    lab = Lab()
    people = lab.send("list")
    return people, lab.send("results"), [lab.send(f"report {line.split()[0]}") for line in people.splitlines()]


def check_a_copy(server):
    """Copies the folder as README.md says to. A whole copy has everything, and one that's cut short is refused."""
    before = read_everything()
    shut_down(server)
    os.rename("data", "original")
    subprocess.run(["cp", "-a", "original", "data"], check=True)
    with running_server():
        assert read_everything() == before

    shutil.rmtree("data")
    os.rename("original", "data")
    for log in pathlib.Path("data").glob("state.[01]"):  # The store writes to these in turn, and pads them.
        os.truncate(log, len(log.read_bytes().rstrip(b"\0")) // 2)
    refused = subprocess.run(COMMAND, env=SETTINGS, capture_output=True, timeout=30)
    assert refused.returncode != 0 and b"listening" not in refused.stdout, refused


@contextlib.contextmanager
def server_on(archive_name):
    """Gives a connection for the lab, and what the old version said. Afterward it checks a copy."""
    with tarfile.open(pathlib.Path(__file__).with_name(archive_name)) as archive:
        archive.extractall()
    with running_server() as server:
        yield Lab(), json.loads(pathlib.Path("expected.json").read_text())
        check_a_copy(server)
    shutil.rmtree("data")


def main():
    with server_on("results_from_first_version.tar.xz") as (lab, old):
        for name, report in old["reports"].items():
            check_that_searches_are_judged_again(lab.report(name), report)
        check_that_old_answers_are_tests(lab, old["reports"])
        check_that_the_searcher_finishes(lab, old["codes"]["searcher"])
        assert answer_the_remaining_questions(lab, old)["finding"] == "unchecked"

    with server_on("results_before_controls.tar.xz") as (lab, old):
        for name, report in old["reports"].items():
            assert lab.report(name) == with_finding(report), name
        check_that_old_answers_are_tests(lab, old["reports"])
        check_that_the_led_walk_is_finished(lab, old["codes"]["led"], old["remaining_directions"])
        assert answer_the_remaining_questions(lab, old)["finding"] == "unchecked"

    with server_on("results_before_stopping.tar.xz") as (lab, old):
        check_that_only_findings_changed(lab, old)
        check_stopping(lab, old, "searcher")
        check_stopping(lab, old, "led")
        check_stopping(lab, old, "halfway", finding="unchecked")  # two answers, from before controls
        check_stopping(lab, old, "pointer", finding="failed_controls")  # five controls, 71 degrees out

    with server_on("results_before_map_or_route.tar.xz") as (lab, old):
        check_that_only_findings_changed(lab, old, p1="map_or_route", p2="map", p3="failed_controls")
        last = answer_the_remaining_questions(lab, old)["answers"][-1]
        assert (last["route"]["from"], last["route"]["to"], last["walked_angle"]) == ("fountain", "piano", 286)


if __name__ == "__main__":
    main()
