# Reviews

## 2027-01-09, at 0f28f98
One bug was found. Everything below was seen on the build.

### Bug: an answer that's pasted twice is saved for a question that wasn't shown yet
- **Input.** Bring someone to "Question 1 of 10." Connect from a terminal with a plain line client,
  such as `bash -c 'exec 3<>/dev/tcp/127.0.0.1/7000; cat <&3 & cat >&3'`, and `begin` with their
  code. Then paste two lines at once: `point 10` and `point 10`. In a script, call
  `send(b"point 10\n")` twice with no pause or read between, on a socket with the default options.
- **Right answer.** One answer is saved, and the second line gets "Refused: wait for each reply
  before you answer." Rule 6 in NOTES.md says that an answer counts for the question that the
  participant was shown. Commit bfddcbd names a line that's pasted twice as a breach of it.
- **What it did.** Both lines got "Noted.", and it went on to question 3. Question 2 first appeared
  after its answer was entered. That answer can't be changed, counts toward the means and the
  finding, and looks like any other in the table:

      p0,pointing,,1,test,piano,clock,false,10,329,270,41,100
      p0,pointing,,2,control,clock,well,false,10,315,315,55,55

  It happened in 10 of 10 pastes, and in 24 of 24 runs of the script. With TCP_NODELAY on the
  client, the second line was refused in 24 of 24 runs, but was saved in 24 of 24 if it came 30 ms
  later. The line in NOTES.md about an answer that *arrives* too soon may still be met, but rule 6
  isn't.

### For the owner to decide
1. **A stop can withhold a finding that the ticket gives.** Someone pointed exactly along the walked
   angle in four tests and five controls, and was stopped before their last question. The ticket's
   "usual four steps" give `walked`, and the program gives `unclear`. This affected 105 of the 301
   people who were stopped in the random sessions below. It's the open question in NOTES.md.
2. **Someone who ignores the questions can get a finding.** Of 400 people who always typed
   `point 0`, 11 were found `walked`. Of 400 who always typed `point 330`, 15 were `walked` and 10
   were `map`. That follows the rules: many of the controls lie a little to the left of ahead.
3. **A data file that's cut short loads as an earlier study.** With the second half of its log gone,
   as in a copy that was interrupted, the server started with 104 of 2,035 people. The only sign was
   a log line about removing 268 bytes. An empty, missing or altered file was refused. And when the
   folder was swapped for a copy while in use, a stop in the first half second was acknowledged but
   went to the old folder, so that person could walk again after a restart. Later changes got
   "Trouble". Both are the store's ways, and README.md doesn't warn of them.

### What else was tried, and was right
- 600 sessions, 24 at a time, against a model written for this review. They had wrong turns, avoided
  joins, stops that raced with steps and answers, and two kills of the server. Every verdict, route,
  angle, mean and line of the table matched, and so did every finding but those in item 1.
- 120 people on each of four earlier versions, left in the middle of their sessions, and then
  finished or stopped on this one.
- A kill, a SIGTERM and failing writes while 20 people were busy. Nothing acknowledged was lost.
- Odd names and angles, lines of 512 and 513 bytes, half a line and then a close, 2,000 commands in
  one pipe, one code on two connections, strangers, 300 wrong tokens, and three minutes of silence.
- A second server on the same folder, a folder reached by a link, and files replaced or removed
  while in use.
- A full study of 10,000 people and 108,005 answers. The table took 0.2 s, and was the same for slow
  readers, for eight at once, and after a restart with 256 MB of memory.

### What README.md called proved
In a scratch copy, every claim was still proved with these three slips, so README.md now says that
those jobs are only tested. The program itself has none of them.
- Everyone's third answer is acknowledged, but is never put in the store.
- The participant is told the opposite of their search's verdict.
- East and north are swapped in every bearing, and so the report's angles are wrong.

## 2027-01-09, a second review, at cb39499
No new bug was found. Everything below was seen on the build.

### The bug above is still there, and doesn't need a repeated line
An answer that's sent straight after a move also counts for a question that wasn't shown yet. One
step from the end of the last search or led walk, send that move and then `point 10`, as two sends
with no read between, on a socket with the default options. By rule 6 the answer should be refused.
In 20 of 20 runs it got "Noted.", as the answer to question 1.

### For the owner to decide
1. **Someone who only follows routes is found `map`, if their routes avoid the joins.** 300 people
   explored, made every search by the best ordinary corridors, and pointed by adding up the steps
   and turns of that same way. All 300 were `map`, with a mean map error of 0.0. An ordinary way
   adds up to the map's direction, and a test is scored against the way through the join, which they
   had walked only while exploring or being led. That follows the tickets, but for such people `map`
   doesn't tell a map from routes. `was_led` doesn't pick them out either: it was false for 415 of
   their 1,200 tests.
2. **A look at a third landmark hides a pair's second direction.** Someone walked from the fountain
   to the piano by `b l f f f f f f r`, and also by `b r f f f b r f f f f`. That's the other
   shortest way, with one step up to the telescope and one back. They were asked about the pair,
   pointed along the second way, 27 right, and got a map error of 16 and a walked error of 101.
   Those are the numbers of the fault that commit 5ebcfde mended. Without the look, the pair was
   left out. It follows from cutting routes at each landmark, as NOTES.md says.
3. **A copy that's made while people are walking may be no good.** README.md says to copy the folder
   before an upgrade, but not to stop the server first. Of 1,810 copies by `cp -a` under heavy load,
   7 were refused as damaged. Another 13 loaded with only a log line, but lacked up to 880 steps
   that were acknowledged before the copy began. That's the store's way.

### What else was tried, and was right
- Every route within two steps of the shortest, for all 30 pairs, by a separate model. No pair that
  would do for a control has two directions.
- 3,000 whole sessions, half of them avoiding the joins. Nobody was led more than six times, and
  controls were as common at each place in a series of ten (59% to 62%).
- 60 sessions that end near step 5,000. Six reached the pointing on that very step, and kept it.
- 3,000 people connected and taking part at once, with 1 GB. Nobody was refused, the slowest reply
  took 0.8 s, and every step and answer was there after a kill.
- A full study of 700 to 800 steps each. It restarted in 0.6 s, and its table reached clients that
  had stopped sending and were slow to read. With 256 MB, six tables at once closed only the
  researchers' connections.
- Floods of blank lines, refused moves and reports on the largest session, from up to 20
  connections. Another person's steps took under 10 ms.
- Four researchers stopping one person while writes failed. None was told that the session was
  stopped or over, and a later stop held.
- Going back to two earlier versions. Each refused a folder that had a stop, and left it whole.
- Odd values of `LAB_TOKENS`, near misses of a token, and a `DATA` that's empty, holds other files
  or lies inside another study's.
- Odd line endings, backspaces and Unicode in answers, names that look like commands, and the
  server's own replies sent back to it.
- Silence, by the real clock. Strangers were closed at 2 minutes and everyone else at an hour, even
  partway through a line. An answer after 59 minutes was noted.
