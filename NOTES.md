# Notes

## Rules that must always hold
1. Neither my route nor a leg of my plan touches water that nobody has measured, or whose soundings have
   expired. Nor does a leg touch water that's older than I allowed, or shallower than I need.
2. A credible shallow reading is never averaged away, however many deeper ones there are. It stands until
   it expires, unless its boat is outvoted and a confirmed boat has been there since.
3. The depth that I'm told for a route or a leg is exactly that of the shallowest cell that it touches.
4. If there's a way, I'm given one. No other measured way between my landings has more water than my
   `ROUTE`, and if usable cells join my two ends, I get a plan.
5. Depths are for the river as it stands now, and not as it stood when they were sounded.
6. Once the server has confirmed my upload, it isn't lost, and sending it again changes nothing.
7. Only a boat can report soundings, and only a gauge its level, each under its own name.
8. A gap between two of a gauge's stored reports never gives me more water than the straight line between
   them would, and among the same boats, it never changes how a crossing counts. The one exception is that
   it may leave a shallow crossing uncounted, and so a shallow sounder trusted, with all that follows from
   that. A gauge that's silent for 30 days is forgotten, so there's no line across that gap.
9. A gauge's latest report, alone, never raises the present level more than 0.50 m above the report
   before it.
10. Joining only leaves waypoints out. It never adds or moves one, and my plan still starts and ends
    where I asked.
11. A crossing never counts as shallow unless the boats that found over 1 m more, wherever the river stood
    in its range, outnumber all the rest that vote there, the boat itself included. So a tie outvotes
    nobody. A boat that's left out of the vote doesn't count toward a tie.
12. Expired soundings never cause an upload to be refused.
13. With the memory that README.md asks for, every query is answered at any fill that the limits allow,
    even while strangers leave their replies unread. The answer may be `ERR busy`, and a long reply may be
    cut off, only as README.md's "Limits" says.

## Other rules
### Reports
- A sender's clock may be 5 minutes ahead. A later time is refused.
- A line of an upload that's over 512 bytes is skipped as `bad`.
- A failed sign-in also ends the one before it on that connection.
- A level is refused if it differs from the gauge's report before or after it by more than 1 m plus
  10 cm for each whole hour between them.
- A gauge's report is kept for 30 days, and after that for as long as the next one is under 14 days old.

### The river's level
- The line between two reports is rounded down and up to a centimeter. Before a gauge's first report
  and after its last, the line stays at that report, and the level is that, give or take 2 cm for each
  whole hour.
- A sounding is dated from the start of its ten minutes, so it can expire, or be too old for a plan's
  `hours`, that much early. Its level is a range that covers both ends of those ten minutes and each
  report within them.
- Until a big rise is borne out, even a sounding taken since is told as less than was measured.

### Crossings
- Boats are compared by the middle of what the straight line covers in a sounding's ten minutes.
- A boat's crossing counts once. It's deep if the boat found over 1 m more than most of the others.
  Otherwise it agrees, unless the boat found over 1 m less than most of them. Then it's shallow if rule 11
  allows, and is left uncounted if not.
- A boat's latest sounding in a cell is the shallowest of its latest ten minutes there. If that makes the
  crossing deep, it's deep whatever the boat's shallowest sounding gives.
- Boats that read shallow are left out when the others are judged, but `doubted` ones vote.
- Crossings still count while their gauge is silent, as long as one of its reports is kept.

### Routes and plans
- Of the ways that have the most water, the route is the cheapest, where a cell of depth d costs
  1 + (5 m / d)², rounded down to a thousandth. So it keeps to the channel, but doesn't wander for a
  few centimeters.
- An end of a plan is read as a position if it has a comma. A plan runs between the centers of its ends'
  cells. `hours` is digits alone.
- Short legs are first joined with no regard to the water, and that's the plan if its legs touch only
  usable cells, whatever a leg touched before it was joined again. Otherwise joining starts over, and
  skips each join whose leg would touch a cell that isn't usable.
- A short leg that has to stay isn't tried with the leg before it, unless it's the last. The last is
  joined to the one before it just once, even if it's then still short.
- A heading that rounds to 360 is `000`.
- The cell in `ERR shallow` or `ERR stale` is never up a dead end, even if one there is just as shallow
  or as stale.
