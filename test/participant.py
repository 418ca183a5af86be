"""A participant for the scripts, who knows only what they read.

They draw their own chart of the corridors and add up their own steps, so the directions that they
point in owe nothing to the server's arithmetic.
"""
import math
import re
from collections import deque

from harness import Client

WAYS = ["forward", "right", "back", "left"]  # by quarter turns clockwise

# Copied by hand from the drawing: steps east, steps north, and the bearing of the way out.
MAP = {
    "fountain": (2, 0, 180), "well": (4, 0, 180), "clock": (6, -2, 0),
    "statue": (4, -3, 270), "piano": (1, -5, 90), "telescope": (6, -4, 180),
}


def map_angle(start, end):
    (x, y, facing), (to_x, to_y, _) = MAP[start], MAP[end]
    return round(math.degrees(math.atan2(to_x - x, to_y - y)) - facing) % 360


def walked_angle(moves):
    heading, x, y = 2, 0, 0  # A route begins facing its landmark, and the way out is along y.
    for move in moves:
        heading = (heading + WAYS.index(move)) % 4
        x, y = x + [0, 1, 0, -1][heading], y + [1, 0, -1, 0][heading]
    return round(math.degrees(math.atan2(x, y))) % 360


def gap(a, b):
    return min((a - b) % 360, (b - a) % 360)


class Participant(Client):
    """Knows a place by its description. An exit is a place, and which of its sides to leave by."""

    def __init__(self, code):
        super().__init__(f"begin {code}")
        self.place, self.heading = self.surroundings()[0], 0
        self.exits = {self.place: [2]}
        self.passages = {}  # from an exit to (place reached, heading there, steps)
        self.routes, self.landmark, self.moves = [], "statue", []
        self.led_walks = 0

    def surroundings(self):
        place, ways = re.search(r"^(.*) Exits: (.*)\.$", self.reply, re.M).groups()
        return place, [WAYS.index(way.split()[0]) for way in ways.split(", ")]

    def leave_by(self, side):
        """Follows a corridor to the next junction or landmark."""
        turn, steps = (side - self.heading) % 4, 0
        while True:
            assert self.send(WAYS[turn]).startswith("You"), self.reply
            self.moves.append(WAYS[turn])
            steps += 1
            if met := re.search(r"(?:ends at a \w+|found the|reached the) (\w+)", self.reply):
                self.routes.append((self.landmark, met[1], self.moves))
                self.landmark, self.moves = met[1], []
            self.led_walks += "You've reached" in self.reply
            if "Question" in self.reply:
                return
            place, turns = self.surroundings()
            if "bare stone" not in place:
                break
            turn = next(turn for turn in turns if turn != 2)

        # At the end of a new corridor, a known junction's shape shows which side this is.
        sides = lambda heading: sorted((heading + turn) % 4 for turn in turns)
        known = self.exits.setdefault(place, sides(0))
        heading = next(heading for heading in range(4) if sides(heading) == known)
        _, heading, _ = self.passages.get((self.place, side), (place, heading, steps))
        self.passages[self.place, side] = (place, heading, steps)
        self.passages[place, (heading + 2) % 4] = (self.place, (side + 2) % 4, steps)
        self.place, self.heading = place, heading

    def first_side_toward(self, is_goal):
        best, queue = {self.place: (0, None)}, deque([self.place])
        while queue:
            place = queue.popleft()
            distance, first = best[place]
            for side in self.exits[place]:
                if (place, side) in self.passages:
                    far, _, steps = self.passages[place, side]
                    if far not in best or distance + steps < best[far][0]:
                        best[far] = (distance + steps, side if first is None else first)
                        queue.append(far)
        return min(best[place] for place in best if is_goal(place))[1]

    def untried(self, place):
        return [side for side in self.exits[place] if (place, side) not in self.passages]

    def learn(self):
        while "Question" not in self.reply:
            if target := re.search(r"Find the (\w+)", self.reply):
                self.leave_by(self.first_side_toward(lambda place: target[1] in place))
            elif direction := re.search(r"Next: (\w+)", self.reply):
                self.leave_by((self.heading + WAYS.index(direction[1])) % 4)
            elif "any dead end" in self.reply:
                self.leave_by(self.first_side_toward(lambda place: "ends at" in place))
            else:
                self.explore()

    def explore(self):
        # A crossroads looks the same from every side, so try all of its exits before any others.
        unfinished = [place for place in self.exits if self.untried(place)]
        goals = [place for place in unfinished if len(self.exits[place]) == 4] or unfinished
        if self.place in goals:
            self.leave_by(self.untried(self.place)[0])
        else:
            self.leave_by(self.first_side_toward(lambda place: place in goals))

    def angles(self, start, end):
        walks = [moves for a, b, moves in self.routes if (a, b) == (start, end)]
        return {"map": map_angle(start, end), "walked": walked_angle(min(walks[::-1], key=len))}

    def point(self, explanation):
        while asked := re.search(r"back to the (\w+),.*Which way is the (\w+),", self.reply, re.S):
            assert self.send("forward").startswith("Refused: you can't move")
            assert self.answer(self.angles(*asked.groups())[explanation]).startswith("Noted."), self.reply
        assert "Thank you" in self.reply
