# Notes

## Open questions
None.

## Rules that must always hold
1. Nothing that a participant is told gives away a hidden join. What a careful chart could reveal is
   no giveaway, nor is being led, which pairs are asked, or when the pointing begins. The verdict on
   a search is the one that it would get if the maze had no joins, and no direction singles out a
   join.
2. Nobody is led, or asked to point, until they can find each landmark reliably, which means that
   their last two searches for each were direct.
3. Nobody can move once the pointing has begun.
4. A question names only landmarks that the participant has visited, and is about a route that they
   really walked. A test's map direction disagrees with that route's direction. A control's route
   crosses no join, so its two directions are equal.
5. An error is measured the short way around the circle, from the way that the participant faced.
6. A step or an answer that was acknowledged is never lost or changed, and an answer counts for the
   question that the participant was shown. None is saved within a second of its question first
   being sent on that connection.
7. Only the lab can enroll people, stop them or read their results.
8. Anyone who finds each landmark reliably and then follows the directions reaches the pointing,
   with at least four tests and exactly six controls, after at most sixteen led walks, unless their
   5,000 steps run out or the lab stops them.
9. Nothing that a participant is told marks a question as a test or a control.
10. A control's answer never changes `mean_map_error`, `mean_walked_error` or `closer_to`, and
    nobody is found to be `map`, `map_or_route` or `walked` unless they answered six controls, even
    if they were stopped, and missed them by at most 50 degrees on average.
11. The table shows the study at one moment, has every acknowledged answer exactly once, and agrees
    with the reports.
12. Once the lab has been told that someone is stopped, no further step or answer of theirs is
    accepted, on any connection, even after a restart. A stop can't be undone.
13. Stopping someone loses no step or answer that was acknowledged, even one sent at the same
    moment, and changes nobody else's session.
14. Nobody is found to be `map` unless one of their searches took a shortcut, which means fewer
    steps than the shortest way by ordinary corridors.
15. Nobody is found to be `map`, `map_or_route` or `walked` after giving one angle to every
    question.

## Other rules
- Everyone starts at the statue, in the same maze. The server won't start on results from another.
- Saved sessions are checked against "reliably" and the 45 degrees as they're loaded, so making
  either stricter needs a new DATA folder.
- Searches that were saved without `shortest_ordinary` are given it, and are judged by it, whatever
  the person was told at the time.
- Findings aren't saved, so today's rules for them apply to everyone.
- Questions that were already set stay as they are. Those from before there were controls are all
  tests, and no controls are added to them.
- The next target is picked at random from the other landmarks that most need practice. Any long
  search starts that landmark's count again. Walking into a wall isn't a step.
- The walked direction comes from the shortest route that was walked from the one landmark to the
  other without meeting a third, and the latest of those on a tie.
- An ordered pair is left out, and doesn't count toward the four, if two stretches of the person's
  walk have walked directions for it that disagree, and each is within two steps of the shortest way
  with joins. A stretch runs from the one landmark to the next arrival at the other, led or not,
  even if it meets a third. In the study's maze, that never happens to a pair that would do for a
  control.
- Two directions disagree if they're 45 degrees or more apart.
- Facing is imagined. It's the way that the question gives, with their back to its first landmark.
- Only researchers read reports. A participant is thanked, and isn't debriefed.
- Someone who is short of both kinds is led for tests first, and then for controls. A led walk is
  picked at random from those that add a question of that kind. If none from here does, it's one
  that ends where another will add one. None is picked that would lose a question of either kind,
  even by carrying on the stretch before it.
- Someone who was saved partway through a search or a led walk finishes it, even if they're ready to
  point already.
- Each ordered pair of landmarks is asked about at most once, and only in a direction that it was
  walked. A route that seems to end where it began gives no question.
- A participant is never told how well they pointed, can't change an answer, and can't start again.
- If one code is used on two connections, a move or an answer from the one that's behind is refused,
  and it's shown the session as it is now.
- An answer is typed ahead if it arrives before the reply to the line before it has been sent. It's
  then refused as too soon, even if there's no question. Moves may be typed ahead, even of one
  that's then refused.
- An answer that's too soon, and also from a connection that's behind, is refused as too soon.
- Someone who is stopped is told that their session is over at every move or answer, even one that's
  too soon or comes from a connection that's behind.
- A search that's cut short by a stop isn't among the report's `searches`. Its steps are in
  `routes`.
- A first line that isn't a valid `begin` or `lab` closes the connection. So does a change that
  can't be saved, so that commands that were typed ahead don't run out of turn.
- A connection is closed after 2 minutes of silence before signing in, or an hour after, or for a
  line of over 512 bytes. The session is kept.
- The server takes about 3,000 connections for each GB of memory, if it may open that many files.
  Once it's three quarters full, an address that has 32 connections gets no more.
- Commands may be in either case. Names, codes and tokens have to match exactly. A name is 1 to 40
  ASCII letters, digits, - or _.
- A study holds 10,000 participants, and none is ever removed. A full study's table arrives within
  ten seconds.
