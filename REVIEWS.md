# Reviews

## 2027-01-09, at 0f28f98
One bug was found. Everything below was seen on the build.

### Bug: an answer that's pasted twice is saved for a question that wasn't shown yet
- **Input.** Bring someone to "Question 1 of 10." Connect from a terminal with a plain line client,
  such as `bash -c 'exec 3<>/dev/tcp/127.0.0.1/7000; cat <&3 & cat >&3'`, and `begin` with their
  code. Then paste two lines at once: `point 10` and `point 10`. In a script, call
  `send(b"point 10\n")` twice with no pause or read between, on a socket with the default options.
- **Right answer.** One answer is saved, and the second line gets "Refused: wait for each reply
  before you answer." Rule 6 in NOTES.md says that an answer counts for the question that the
  participant was shown. Commit bfddcbd names a line that's pasted twice as a breach of it.
- **What it did.** Both lines got "Noted.", and it went on to question 3. Question 2 first appeared
  after its answer was entered. That answer can't be changed, counts toward the means and the
  finding, and looks like any other in the table:

      p0,pointing,,1,test,piano,clock,false,10,329,270,41,100
      p0,pointing,,2,control,clock,well,false,10,315,315,55,55

  It happened in 10 of 10 pastes, and in 24 of 24 runs of the script. With TCP_NODELAY on the
  client, the second line was refused in 24 of 24 runs, but was saved in 24 of 24 if it came 30 ms
  later. The line in NOTES.md about an answer that *arrives* too soon may still be met, but rule 6
  isn't.

### For the owner to decide
1. **A stop can withhold a finding that the ticket gives.** Someone pointed exactly along the walked
   angle in four tests and five controls, and was stopped before their last question. The ticket's
   "usual four steps" give `walked`, and the program gives `unclear`. This affected 105 of the 301
   people who were stopped in the random sessions below. It's the open question in NOTES.md.
2. **Someone who ignores the questions can get a finding.** Of 400 people who always typed
   `point 0`, 11 were found `walked`. Of 400 who always typed `point 330`, 15 were `walked` and 10
   were `map`. That follows the rules: many of the controls lie a little to the left of ahead.
3. **A data file that's cut short loads as an earlier study.** With the second half of its log gone,
   as in a copy that was interrupted, the server started with 104 of 2,035 people. The only sign was
   a log line about removing 268 bytes. An empty, missing or altered file was refused. And when the
   folder was swapped for a copy while in use, a stop in the first half second was acknowledged but
   went to the old folder, so that person could walk again after a restart. Later changes got
   "Trouble". Both are the store's ways, and README.md doesn't warn of them.

### What else was tried, and was right
- 600 sessions, 24 at a time, against a model written for this review. They had wrong turns, avoided
  joins, stops that raced with steps and answers, and two kills of the server. Every verdict, route,
  angle, mean and line of the table matched, and so did every finding but those in item 1.
- 120 people on each of four earlier versions, left in the middle of their sessions, and then
  finished or stopped on this one.
- A kill, a SIGTERM and failing writes while 20 people were busy. Nothing acknowledged was lost.
- Odd names and angles, lines of 512 and 513 bytes, half a line and then a close, 2,000 commands in
  one pipe, one code on two connections, strangers, 300 wrong tokens, and three minutes of silence.
- A second server on the same folder, a folder reached by a link, and files replaced or removed
  while in use.
- A full study of 10,000 people and 108,005 answers. The table took 0.2 s, and was the same for slow
  readers, for eight at once, and after a restart with 256 MB of memory.

### What README.md called proved
In a scratch copy, every claim was still proved with these three slips, so README.md now says that
those jobs are only tested. The program itself has none of them.
- Everyone's third answer is acknowledged, but is never put in the store.
- The participant is told the opposite of their search's verdict.
- East and north are swapped in every bearing, and so the report's angles are wrong.
