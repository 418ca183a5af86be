#!/usr/bin/env python3
"""Runs a study on the built server, with thirty participants at once who know only what they read."""
import json
import os
import socket
import time
from concurrent.futures import ThreadPoolExecutor

from harness import READING_TIME, Client, Lab, running_server, shut_down
from participant import Participant, gap

TOO_SOON = "Refused: that came too soon. Read the question, then answer."


def take_part(code, explanation):
    participant = Participant(code)
    participant.learn()
    participant.point(explanation)
    return participant


def check_report(report, participant, explanation):
    assert report["phase"] == "finished" and report["closer_to"] == explanation, report
    took_shortcut = any(search["steps"] < search["shortest_ordinary"] for search in report["searches"])
    assert report["finding"] == (explanation if took_shortcut or explanation == "walked" else "map_or_route"), report
    assert report[f"mean_{explanation}_error"] == 0 and report["mean_control_error"] == 0, report
    kinds = [answer.get("is_control") for answer in report["answers"]]
    assert kinds.count(None) >= 4 and kinds.count(True) == 6, report
    assert [(r["from"], r["to"], r["moves"].split()) for r in report["routes"]] == participant.routes
    led = participant.led_walks
    unled = len(participant.routes) - led
    assert led <= 16 and [r.get("was_led") for r in report["routes"]] == [None] * unled + [True] * led
    for answer in report["answers"]:
        angles = participant.angles(answer["route"]["from"], answer["route"]["to"])
        if "is_control" in answer:
            assert gap(*angles.values()) == 0 and not answer["route"]["joins_at"], answer
        else:
            assert gap(*angles.values()) >= 45 and answer["route"]["joins_at"], answer
        for name, angle in angles.items():
            assert answer[f"{name}_error"] == gap(angles[explanation], angle), answer


def check_table(lab):
    """Makes the table again from the list and the reports."""
    angles = ["pointed", "map_angle", "walked_angle", "map_error", "walked_error"]
    lines = [["name", "phase", "finding", "number", "kind", "from", "to", "was_led", *angles]]
    for name in [line.split()[0] for line in lab.send("list").splitlines()]:
        report = lab.report(name)
        for number, answer in enumerate(report["answers"], 1):
            kind, route = "control" if "is_control" in answer else "test", answer["route"]
            lines.append([
                name, report["phase"], report.get("finding", ""), number, kind, route["from"], route["to"],
                json.dumps("was_led" in route), *(answer[angle] for angle in angles),
            ])
    assert lab.send("results").splitlines() == [",".join(map(str, line)) for line in lines]


def check_early_answers(lab):
    """A second answer comes in the first one's packet, or in its own, which may follow the first one's reply."""
    hasty = Participant(lab.enroll("hasty"))
    hasty.learn()
    one_packet, two_packets = [b"point 10\npoint 20\n"], [b"point 10\n", b"point 20\n"]
    tries = [(one_packet, 0), (two_packets, 0), (two_packets, 0), (two_packets, 0.03)]
    for number, (packets, pause) in enumerate(tries, 2):
        time.sleep(READING_TIME)
        for packet in packets:
            hasty.socket.sendall(packet)
            time.sleep(pause)
        assert hasty.read().startswith(f"Noted.\nQuestion {number} "), hasty.reply
        assert hasty.read().startswith(f"{TOO_SOON}\nQuestion {number} "), hasty.reply

    # A client that has stopped sending, as one at the end of a pipe does, hasn't typed ahead.
    time.sleep(READING_TIME)
    hasty.socket.sendall(b"point 30\n")
    hasty.socket.shutdown(socket.SHUT_WR)
    assert hasty.read().startswith("Noted.\nQuestion 6 "), hasty.reply
    assert [answer["pointed"] for answer in lab.report("hasty")["answers"]] == [10, 10, 10, 10, 30]


def check_the_largest_session():
    """Pacing for the whole quota of steps makes the largest report."""
    lab = Lab()
    pacer = Client(f"begin {lab.enroll('pacer')}")
    pacer.pace(5000)
    assert pacer.send("back").startswith("Refused: your session is over")
    excused = lab.send("report pacer")
    assert lab.send("stop pacer") == "Refused: pacer's session is already over."
    assert lab.send("report pacer") == excused


def check_the_largest_stop():
    """One step short of the quota is the largest session that can be stopped."""
    lab = Lab()
    leaver = Client(f"begin {lab.enroll('leaver')}")
    leaver.pace(4999)
    assert lab.send("stop leaver") == "Stopped leaver."
    assert leaver.send("back").startswith("Refused: your session is over")


def main():
    with running_server():
        lab = Lab()
        explanations = ["map", "walked"] * 15
        codes = [lab.enroll(f"p{i}") for i in range(len(explanations))]
        with ThreadPoolExecutor(len(codes) + 2) as pool:
            largest = [pool.submit(check_the_largest_session), pool.submit(check_the_largest_stop)]
            participants = list(pool.map(take_part, codes, explanations))
        for check in largest:
            check.result()

        assert any(participant.led_walks for participant in participants)
        check_early_answers(lab)

    # That server was killed, so this one has only what was saved.
    with running_server() as server:
        lab = Lab()
        for i, participant in enumerate(participants):
            check_report(lab.report(f"p{i}"), participant, explanations[i])
        report = lab.report("pacer")
        assert report["phase"] == "excused" and len(report["routes"]) == 2500
        report = lab.report("leaver")
        assert report["phase"] == "stopped" and report["steps"] == 4999
        check_table(lab)

        # The results and the codes are hidden from this machine's other users.
        saved = [entry.path for entry in os.scandir("data")]
        assert saved and all(os.stat(path).st_mode & 0o077 == 0 for path in saved), saved

        shut_down(server)


if __name__ == "__main__":
    main()
