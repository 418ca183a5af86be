# Impossible Corridor Experiment

This is a server for a psychology lab that wants to know whether people remember a place as a map or
as a collection of routes. Participants connect over TCP and learn a text maze, in which two
corridors secretly join distant spots. Then they point from one landmark to another.

Some of those questions are *tests*, where the direction on the map disagrees with the direction of
the route that they walked. Six more are *controls*, where the two directions are equal, which show
how well they point. The lab gets the errors under both explanations, every route, a finding for
each person, and a table of the whole study.

## A first session
Build the server, make a token for a researcher called ada, and start it:

    stet build
    export LAB_TOKENS="ada:$(python3 -c 'import secrets; print(secrets.token_hex(16))')"
    echo "$LAB_TOKENS"
    tmp/main --listen 127.0.0.1:7000

It's ready when it prints `listening on 127.0.0.1:7000`. Its messages about `DATA_THERE` and
`BACKUP_SENT` can wait until you [run a real study](#running-a-real-study).

In a second terminal, connect as the researcher with any line client, such as `nc 127.0.0.1 7000`,
and enroll someone. Type the lines that begin with `>`, without that mark. In place of TOKEN, type
what `echo` printed after `ada:`.

    Welcome to the corridor study. To start or resume, type: begin CODE

    > lab TOKEN
    Commands: enroll NAME, list, report NAME, results, stop NAME, quit.

    > enroll p1
    Enrolled p1 with code CODE

In a third terminal, connect in the same way as the participant, and use the code that you were
given.

    Welcome to the corridor study. To start or resume, type: begin CODE

    > begin CODE
    Walk with forward, left, right and back, or just f, l, r and b. Each turns you that way and
    takes you ten paces. Type look to see where you are, or quit to take a break.
    The corridor ends at a marble statue. Exits: back (new).
    Explore every corridor: 26 stretches to go.

    > back
    You turn around and walk ten paces.
    Wind chimes tinkle above you. Exits: left (new), right (new), back.
    Explore every corridor: 25 stretches to go.

    > left
    You turn left and walk ten paces.
    The corridor is bare stone. Exits: left (new), back.
    Explore every corridor: 24 stretches to go.

    > quit
    Goodbye.

They can come back with the same code, and carry on from there. Meanwhile, read their report in the
researcher's terminal:

    > report p1
    {"name":"p1","phase":"exploring","steps":2,"questions":0,"answers":[],"searches":[],"routes":[{"from":"statue","moves":"back left","joins_at":[]}]}

Once they've finished, [the report](#the-report) also has their answers and their finding. Press
Ctrl-C in the first terminal to stop the server.

## Running a real study
**Tokens.** `LAB_TOKENS` has a `name:token` pair for each researcher, with commas between them. A
token has to be one word of at most 508 bytes, or it can't be typed.

**The results** are saved in the folder that `DATA` names, or in ./data. Two of the server's startup
messages are about keeping them safe:
- **`DATA_THERE`.** The server warns that it found no results, and is starting with none. That's
  right on a study's first day. From then on, start it with `DATA_THERE=1`. If the folder is missing
  or mistyped, it will then refuse to start, and won't begin an empty study in its place.
- **`BACKUP_SENT`.** The server knows of no backup on another machine, and it makes none by itself.
  So copy the folder regularly, as below, and keep the copies elsewhere. You can then set
  `BACKUP_SENT=none`, which only silences the message. The message also offers Stet's own backup
  tool, with `BACKUP_SENT` naming the folder for its receipts, but this project hasn't tested that.

**Stop the server before you copy, move or replace that folder.** Press Ctrl-C or send it SIGTERM,
wait for it to exit, and then copy the whole folder, as with `cp -a data backup`. A running server's
copy can lack results that were acknowledged, and if it's cut short it may still load, with people
missing. A stopped server's copy that loses results that way is refused. And a running server goes
on saving to the folder that it opened, so if you move or replace that, it can acknowledge a step,
an answer or a stop that's gone after a restart.

Make such a copy before you upgrade, since an earlier version can't read what this one saves.

**The connection isn't encrypted,** so keep it on the lab's network or in a tunnel. Everyone who
comes through one tunnel shares an address, so the server can't stop one of them from taking the
connections that the others need.

**The maze** is drawn in src/layout.stet. Don't show it to participants.

## The dialogue
A request is one line, and each reply ends with an empty line. A reply that begins with `Refused:`
changed nothing. `help` and `quit` work for anyone who has signed in.

### For researchers

| Type | To |
|-|-|
| `lab TOKEN` | sign in, with the part of the pair that follows the colon |
| `enroll NAME` | add a participant, and get the code to give them |
| `list` | see everyone's name, phase and code |
| `report NAME` | get someone's results so far, as one line of JSON |
| `results` | get every answer in the study, as comma-separated lines |
| `stop NAME` | end someone's session where it stands, whether or not they're connected |

A stop can't be undone, and is refused if the session is already over. The participant is sent
nothing until they type, and is then treated as someone who has finished. Their report keeps all
that they did.

### For participants

| Type | To |
|-|-|
| `begin CODE` | start, or resume after a break |
| `forward`, `left`, `right`, `back`, or `f`, `l`, `r`, `b` | turn that way and walk one stretch |
| `look` | see the place and the task again |
| `point 40 left`, `point 135 right`, `point 0` | answer a question. An angle with no side is clockwise, from -180 to 360 |

Moves never have to wait, and may be typed ahead. An answer is refused as too soon if it's typed
ahead of the reply before it, or arrives less than a second after its question was first sent on
that connection. Showing the question again there doesn't restart the second. That's all that the
server can tell, so a stray line that comes later counts as the answer.

## How a session goes
A session has up to four parts, and takes someone who never goes wrong about 120 steps.

1. **Exploring.** They walk every corridor at least once, and then go to any landmark.
2. **Searching.** They're sent from landmark to landmark, until the last two searches for each were
   direct. A direct search takes at most two steps more than the shortest way by ordinary corridors,
   whichever way they went.
3. **Following.** If their routes give fewer than four tests, or fewer than six pairs that will do
   for controls, they're led from landmark to landmark, by shortest ways with joins, until there are
   enough of both. That takes at most sixteen walks. They're told each move, and any other is
   refused.
4. **Pointing.** They answer every test and six controls, shuffled together and worded alike, and
   can't move.

A question reads like this:

    Question 2 of 11.
    You stand with your back to the clock, looking down its corridor.
    Which way is the piano, in a straight line through the walls?
    Answer in whole degrees from straight ahead, as in: point 40 left, point 135 right, point 0.

It's about the shortest *route* that they walked from the one landmark to the other without meeting
a third, or the latest of those on a tie. That route has to be within two steps of the shortest way
with joins. It's a test if its two directions are at least 45 degrees apart, and will do for a
control if it crosses no join. The six are drawn at random.

A pair isn't asked about, and doesn't count toward the four, if they walked it in two directions
that are 45 degrees or more apart. That counts every *journey* that's within those two steps. A
journey runs from the one landmark to the next arrival at the other, even if it was led or met a
third landmark. One that met a third gives no question itself. The reverse pair is judged
separately, and in the study's maze no control is ever left out this way.

## The report
This finished person's report is cut down to one item in each list.

```json
{"name": "p1", "phase": "finished", "steps": 123, "questions": 10, "mean_map_error": 119.5,
"mean_walked_error": 0.0, "closer_to": "walked", "mean_control_error": 12.5, "finding": "walked",
"answers": [{"route": {"from": "clock", "to": "piano", "moves": "back right forward forward right",
"joins_at": [3]}, "facing": "north", "pointed": 90, "map_angle": 239, "walked_angle": 90,
"map_error": 149, "walked_error": 0}], "searches": [{"from": "statue", "to": "telescope", "steps":
7, "shortest": 7, "shortest_ordinary": 7, "was_direct": true}], "routes": [{"from": "statue", "to":
"well", "moves": "back right right left forward", "joins_at": []}]}
```

- `phase` is `exploring`, `searching`, `following`, `pointing`, `finished`, `stopped` by the lab, or
  `excused` for someone who hadn't reached the pointing after 5,000 steps, counting any that were
  led.
- `pointed`, `map_angle` and `walked_angle` are whole degrees clockwise from `facing`. The map angle
  is where the landmark really is. The walked angle is where it would be if the steps and turns of
  `route` had been taken in ordinary space. Each error is from 0 to 180.
- `questions` counts all that were set, of both kinds, and `answers` has both, in the order asked. A
  control's answer has `"is_control": true`, and a test's has no such field.
- `closer_to` is `map`, `walked` or `neither`, by which total error is smaller. It's no test of
  significance. It, `mean_map_error` and `mean_walked_error` come from the tests alone, and are left
  out until a test is answered. `mean_control_error` is left out until a control is.
- Only someone who has finished, or was stopped after giving an answer, has a `finding`. It's the
  first of these that applies to the answers that they gave, by unrounded means:
  1. `unchecked`, if they answered no control, because they were stopped first or an earlier version
     set their questions.
  2. `failed_controls`, if their mean control error is over 50 degrees, or if they answered all six
     controls and all of their answers, tests included, have the same `pointed`. Careless answers
     that vary can still pass by luck.
  3. `map` or `walked`, if that's their `closer_to`, its mean error is at most 50 degrees, and they
     answered all six controls. But someone who would be `map` is `map_or_route` if none of their
     searches took a shortcut.
  4. `unclear`.
- A search *took a shortcut* if its `steps` are fewer than its `shortest_ordinary`. The steps and
  turns of an ordinary route add up to the map's direction, so someone who keeps to those corridors
  points alike whether they have a map or only routes. That's what `map_or_route` means. One
  shortcut is enough for `map`.
- `shortest` is the fewest steps that a search could have taken, and `shortest_ordinary` is the
  fewest without a join. `was_direct` goes by the second.
- `routes` is the whole walk in order, cut at each landmark. A route begins facing its landmark, so
  its first move is `back`. `joins_at` says which moves crossed a join, counting from 1. The last
  route has no `to` if it's unfinished.
- A led walk is a route, and not a search. It has `"was_led": true` wherever it's shown, even if
  it's unfinished. Other routes have no such field.

## The table

    name,phase,finding,number,kind,from,to,was_led,pointed,map_angle,walked_angle,map_error,walked_error
    p1,finished,walked,3,test,clock,piano,true,90,239,90,149,0
    p2,pointing,,1,control,well,fountain,false,70,90,90,20,20

There's a line for each saved answer, with people in the order of `list`, and their answers in the
order asked. `number` is the question's number as it was shown, and `finding` is empty for someone
who has none. The other values are the report's.

The table shows the study at one moment, and people can go on answering while it's made. A full
study's is up to 19 MB, and takes well under a second and about 45 MB of memory. If the server can't
spare that, it closes the researcher's connection, so check that the table ended with an empty line.

## What's proved
Stet's compiler proves the rules below for every input, where a test tries only some. Each group
ends with the jobs around its rules that are only tested.

The proofs take Stet's storage, networking and token check on trust. Most say nothing of a call that
panics, as one would in a maze that lacked a landmark. Several of them also rely on three jobs that
are only tested:
- **The geometry** works out the shortest ways, the map and walked directions, and which moves cross
  a join.
- **The wording** turns facts into a reply. A proof covers the facts, and not the words.
- **Saving** has to keep each valid step, answer or stop, even through crashes and disk faults.

### Joins stay hidden
- What can be seen from a spot doesn't depend on where the corridors lead, and any step can be
  retraced, even through a join.
- Crossing a join doesn't change the reply to a move, except when the pointing or a led walk begins.
  That is, two learners get the same reply if they have the same task, scores and random draws, see
  the same, and have the same left to explore.
- A search is judged direct just if it took at most two steps more than the shortest way with the
  joins walled up.
- The reply to an answer doesn't depend on which way it pointed.
- Two people who are asked about the same pairs in the same order are told the same, whichever of
  their questions are controls.
- Once a participant has signed in, they're sent only what came of their command, and their current
  view, task or question, apart from fixed lines as a connection ends.

It's only tested that the server keeps track of what's left to explore, tells a participant the
right verdict on a search, and rightly judges the searches that an earlier version saved, and that a
question's place in the series is no clue.

### Learning comes first
- Each step is added to the session, and counts toward the current search or led walk. That ends
  just when the landmark that they were sent to is reached.
- Steps and routes are marked as led just if they were.
- Nobody is led, or asked to point, until their last two searches for every landmark were direct.
  Once a search ends with that true, they search no more.
- They're then led until their routes give four tests and six pairs for controls. They point as soon
  as a search or a led walk ends with those, unless they're excused or stopped.
- Someone is excused just if they've taken 5,000 steps without reaching the pointing.
- Once a session has questions, it refuses every move and stays as it was. Someone who's being led
  can make only the move that they're given. Otherwise only a wall stops a learner.

It's only tested that sixteen led walks are always enough, and that test doesn't cover leading that
began under an earlier version.

### Questions are fair
- A question names only landmarks that the participant has stood at, and is about their shortest
  recorded route between the two. That route is within two steps of the shortest way with joins.
- A test's two directions are at least 45 degrees apart, and a control's route crosses no join.
- A pair that would otherwise do is left out just if the participant walked it by two such short
  journeys, whose walked directions are 45 degrees or more apart. But questions that an earlier
  version set are kept, and may be about such a pair.
- When the pointing begins, a person is given all of their tests and exactly six controls.
- An answer is added for the session's current question, and is scored as if they faced out of the
  landmark's dead end.
- An answer is never saved if it's found to have been typed ahead, or is read less than a second
  after the time that was noted for its question. That time is taken after the question has gone out
  on that connection.

That a control's two directions are equal is checked as each one is made. It's only tested that the
server takes the latest route on a tie, asks about each pair once, draws the six at random, finds
out that an answer was typed ahead, and keeps each question's first time.

### Results are kept
- No save removes a participant, alters their code or a saved step, route, search, question or
  answer, or moves someone who has been given questions. This is also checked on every save.
- A step or an answer is acknowledged only after a save has succeeded.
- A step or an answer isn't accepted if the session has gained another since that connection's last
  reply was made.
- The server doesn't listen until it has checked that the results suit its maze.

It's only tested that the save includes the step or answer that's acknowledged, and that the check
of the maze is right.

### A stop is final, and loses nothing
- Someone can be stopped just if they're exploring, searching, following or pointing.
- A stop keeps their steps, routes, searches, questions and answers as they are at that moment, and
  changes nobody else's session.
- The lab is told `Stopped NAME.` only after that person's stop has been saved.
- A stopped session refuses every move and answer. No save alters it, which is also checked on every
  save.

It's only tested that the lab gets the right refusal when a stop fails, and that a connection which
was already open gives the closing words after a stop.

### The report is right
- It's made from the named participant's saved session, and has every answer, search and route, in
  order.
- Its map and walked angles are the two directions that were saved with the question, measured from
  the way that the participant faced. Each error is the short way around from where they pointed.
- The means, `closer_to`, `finding`, `is_control`, `was_direct` and `was_led` are as described
  above. No control counts toward `mean_map_error`, `mean_walked_error` or `closer_to`.
- Nobody is found to be `map`, `map_or_route` or `walked` unless they answered six controls, and
  missed them by at most 50 degrees on average. Nor is anyone who gave one angle to every question.
- Nobody is found to be `map` unless one of their searches took a shortcut.
- A person's part of the table has one line for each of their answers, in order, which is made from
  the same answer and finding as their report.

The report's name, phase, `steps` and `questions` are only tested. So are spelling out the moves,
writing the JSON, writing a line of the table, and putting everyone's lines together as they were at
one moment.

### Only the lab gets in
- The lab's commands run only on a connection whose token was accepted, and nothing else enrolls or
  stops anyone, or makes a report or a table.
- A code is 16 random bytes.

Finding the participant for a code is only tested.

## What's only tested
Besides the jobs that are named above, these are only tested: reading commands and angles, choosing
targets, the random orders, two connections with one code, the limits on connections, and that other
users can't read the data.

`stet prove --thorough` checks the proofs, and `stet test --thorough --scripts` runs the tests. The
main ones are these:
- src/scenes/ runs the real server on a simulated network, disk and clock, with races and faults.
- src/model.tests is a plain model that shares no functions with the program. Thirty-two sessions on
  the real server, with wrong turns, bad commands and power cuts, have to match its every reply,
  report and table, word for word. Twelve of them mostly avoid the joins. So do sixteen more, which
  are stopped partway, four in each part.
- A maze with joins has to read the same as its ordinary twin.
- src/leading.tests tries every past that bears on how someone is led, with every led walk that
  could be picked. Eight walks always have to be enough for the tests, and eight more for the
  controls. Its opening comment gives the argument, and what that leaves out.
- src/state.tests breaks each rule on saves, to show that it would be refused.
- test/experiment.py runs thirty participants at once against the build. They know only what they
  read, and work out their own angles.
- test/old_results.py starts the build on results that four earlier versions saved, and then on a
  copy that's made as above.
- test/crowd.py has one machine take all the connections and memory that it can, and checks that a
  class can still take part.
- slow/full_study.py has 10,000 people take part while the lab reads the table, which has to have
  every answer that was noted and to arrive within ten seconds. It takes some minutes, so it's run
  by hand.
