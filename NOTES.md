# Notes

## Open questions
The spec is a short brief, so these are decisions that the lab should confirm.

- **Who reads the report?** Only researchers, because it shows where the joins are. A participant is
  thanked and isn't debriefed.
- **What is "reliably"?** The last two searches for each landmark each took at most two steps more
  than the shortest way, joins included.
- **Which route gives the walked direction, if someone took several?** The shortest that they walked
  from the one landmark to the other without meeting a third, and the latest of those on a tie. It
  has to be as direct as a good search. The report has every route, so the lab can choose otherwise.
- **How much must the directions disagree?** By 45 degrees or more.

## Rules that must always hold
1. Nothing that a participant is told gives away a hidden join.
2. Nobody is asked to point until they can find each landmark reliably.
3. Nobody can move once the pointing has begun.
4. A question names only landmarks that the participant has visited, and its map direction disagrees
   with the direction of a route that they really walked.
5. An error is measured the short way around the circle, from the way that the participant faced.
6. A step or an answer that was acknowledged is never lost or changed, and an answer counts for the
   question that the participant was shown.
7. Only the lab can enroll people or read their results.
