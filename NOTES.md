# Notes

## Open questions about the spec
- **Does a boat that's been left out of the vote count among "all the rest" in rule 17?** It doesn't now.
  If two boats find a shoal and two miss it, but one of the first two `reads_shallow` from other cells,
  the other is outvoted there, two against one.

## Rules that must always hold
1. My route never crosses water that nobody has measured, or whose soundings have expired.
2. A credible shallow reading is never averaged away, however many deeper ones there are.
3. The depth that I'm told is exactly that of my route's shallowest cell.
4. No other measured way between my landings has more water than my `ROUTE`, and if there is a way,
   I'm given one.
5. Depths are for the river as it stands now, and not as it stood when they were sounded.
6. Once the server has confirmed my upload, it isn't lost, and sending it again changes nothing.
7. Only a boat can report soundings, and only a gauge its level, each under its own name.
8. A shallow reading stands until it expires, unless its boat is outvoted and a confirmed boat has
   been there since.
9. A long gap in a gauge's reports never gives me more water than the straight line between them would,
   with two exceptions. A gauge that's silent for 30 days is forgotten, and there's no line across that
   gap. And a gap can leave a shallow sounder trusted, with all that follows from that (rule 16).
10. A gauge's latest report, alone, never raises the present level more than 0.50 m above the report
    before it.
11. No leg of my plan touches water that's unmeasured, older than I allowed, or shallower than I need.
12. A leg's stated depth is exactly that of the shallowest cell that it touches.
13. If usable cells join my two ends, I get a plan.
14. Without `shortest`, or with 0, none of my plan's legs is joined.
15. Joining only leaves waypoints out. It never adds or moves one, and my plan still starts and ends
    where I asked.
16. Among the same boats, a gap between two of a gauge's stored reports never changes how a crossing
    counts from what the straight line gives, except to leave a shallow one uncounted.
17. A crossing never counts as shallow unless the boats that found more water outnumber all the rest
    that vote there.
18. Expired soundings never cause an upload to be refused.
19. With the memory that README.md asks for, every query is answered at any fill that the limits allow,
    even while strangers leave their replies unread. The answer may be `ERR busy`, and a long reply may be
    cut off, only as README.md's "Limits" says.

## Other rules
- The line between two reports is rounded down and up to a centimeter. Before a gauge's first report
  and after its last, the level is that report, give or take 2 cm for each whole hour.
- Until a big rise is borne out, even a sounding taken since is told as less than was measured.
- A level is refused if it differs from the gauge's report before or after it by more than 1 m plus
  10 cm for each whole hour between them. A report for the same time replaces the earlier one.
- A sounding is dated from the start of its ten minutes, so it can expire, or be too old for a plan's
  `hours`, that much early. Its level is a range that covers both ends of those ten minutes and each
  report within them.
- A sender's clock may be 5 minutes ahead. A later time is refused.
- A line of an upload that's over 512 bytes is skipped as `bad`.
- A failed sign-in also ends the one before it on that connection.
- Boats are compared by the middle of what the straight line covers in a sounding's ten minutes. Before
  a gauge's first report and after its last, the line stays at that report.
- In a crossing, each boat counts once, with its shallowest sounding. It's deep if it's over 1 m deeper
  than most of the others, and shallow if it's over 1 m shallower than most. A shallow crossing is
  counted only if more than half of all the boats that vote there, itself included, found over 1 m more
  wherever the river stood in its range. So in a tie it's left uncounted, and the deeper boats are deep.
- Whatever that gives, a crossing counts once, as deep, if the boat's latest sounding there is over 1 m
  deeper than the latest of most of the others. That's the shallowest of its latest ten minutes.
- Boats that read shallow are left out when the others are judged, but `doubted` ones vote. A standing
  comes only from unexpired soundings, so a boat whose sounder is repaired recovers within 14 days.
- A gauge's report is kept for 30 days, and after that for as long as the next one is under 14 days
  old. Crossings still count while their gauge is silent, as long as one of its reports is kept.
- Of the ways that have the most water, the route is the cheapest, where a cell of depth d costs
  1 + (5 m / d)², rounded down to a thousandth. So it keeps to the channel, but doesn't wander for a
  few centimeters.
- An end of a plan is a position if it has a comma, and otherwise a landing's name. A plan runs between
  the centers of its ends' cells. `hours` is digits alone.
- Short legs are first joined with no regard to the water, and that's the plan if its legs touch only
  usable cells, whatever a leg touched before it was joined again. Otherwise joining starts over, and
  skips each join whose leg would touch a cell that isn't usable.
- A short leg that can't be joined safely stays, and nothing marks it but its length. It isn't tried
  with the leg before it, unless it's the last.
- The last leg is joined to the one before it just once, even if it's then still short.
- A heading that rounds to 360 is `000`.
- The cell in `ERR shallow` or `ERR stale` is never up a dead end, even if one there is just as shallow
  or as stale.
