# Notes

## Open questions
None.

## Rules that must always hold
1. Nothing that a participant is told gives away a hidden join. What a careful chart could reveal is
   no giveaway, nor is being led, which pairs are asked, or when the pointing begins. The verdict on
   a search is the one that it would get if the maze had no joins, and no direction singles out a
   join.
2. Nothing that a participant is told marks a question as a test or a control.
3. Nobody is led, or asked to point, until they can find each landmark reliably, which means that
   their last two searches for each were direct. Anyone who can, and then follows the directions,
   reaches the pointing with at least four tests and exactly six controls, after at most sixteen led
   walks, unless their 5,000 steps run out or the lab stops them.
4. Nobody can move once the pointing has begun.
5. A question names only landmarks that the participant has visited, and is about a route that they
   really walked. A test's map direction disagrees with that route's direction. A control's route
   crosses no join, so its two directions are equal.
6. An answer counts for the question that the participant was shown. None is saved within a second
   of its question first being sent on that connection.
7. An error is measured the short way around the circle, from the way that the participant faced.
8. A control's answer never changes `mean_map_error`, `mean_walked_error` or `closer_to`.
9. Nobody is found to be `map`, `map_or_route` or `walked`, even if they were stopped, unless they
   answered six controls, missed them by at most 50 degrees on average, and didn't give one angle to
   every question. For `map`, one of their searches also has to have taken a shortcut, which means
   fewer steps than the shortest way by ordinary corridors.
10. A step or an answer that was acknowledged is never lost or changed, even by a stop that's sent
    at the same moment.
11. Once the lab has been told that someone is stopped, no further step or answer of theirs is
    accepted, on any connection, even after a restart. A stop can't be undone, and changes nobody
    else's session.
12. The table shows the study at one moment, has every acknowledged answer exactly once, and agrees
    with the reports.
13. Only the lab can enroll people, stop them or read their results.

## Other rules
**Sessions**
- Everyone starts at the statue. Walking into a wall isn't a step.
- The next target is picked at random from the other landmarks that most need practice. Any search
  that isn't direct starts its landmark's count again.
- Someone who is short of both kinds of question is led for tests first, and then for controls. A
  led walk is picked at random from those that add a question of that kind. If none from here does,
  it's one that ends where another will add one. None is picked that would lose a question of either
  kind, even together with the route before it.
- Each ordered pair of landmarks is asked about at most once, and only in a direction that it was
  walked. A route that seems to end where it began gives no question.
- A participant is thanked, but is never debriefed or told how well they pointed. They can't change
  an answer or start again.

**Refusals**
- A move or an answer gets the first of these refusals that applies:
  1. The session is over, if the lab has stopped it.
  2. The answer came too soon. It's typed ahead if it arrives before the reply to the line before it
     has been sent, and is then too soon even if there's no question.
  3. The session has moved on in another connection with the same code. The connection that's behind
     is then shown the session as it is now.
  4. The session doesn't allow it, as when there's a wall that way.
- A move that was typed ahead is still taken if the move before it is refused.

**The lab**
- A study holds 10,000 participants. Any researcher may read or stop any of them.
- A name is 1 to 40 ASCII letters, digits, - or _. `list` is in the ASCII order of the names.
- A search that's cut short by a stop isn't among the report's `searches`. Its steps are in
  `routes`.

**Connections**
- Commands may be in either case. Names, codes and tokens have to match exactly. Any words after
  `quit` are ignored.
- A first line that isn't a valid `begin` or `lab` closes the connection. So does a change that
  can't be saved, so that commands that were typed ahead don't run out of turn.
- A connection is told why and closed after 2 minutes of silence before signing in, or an hour
  after, or for a line of over 512 bytes, or when the server stops. The session is kept.
- The server takes about 3,000 connections for each GB of memory, if it may open that many files.
  Once it's three quarters full, an address that has 32 connections gets no more.

**Results that an earlier version saved**
- Saved sessions are checked against "reliably" and the 45 degrees as they're loaded, so making
  either stricter needs a new DATA folder.
- Searches that were saved without `shortest_ordinary` are given it, and are judged by it, whatever
  the person was told at the time. Findings aren't saved, so today's rules apply to everyone.
- Questions that were set before there were controls are all tests, and get no controls added.
- Someone who was saved partway through a search or a led walk finishes it, even if they're ready to
  point already.
