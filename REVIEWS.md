# Reviews

## 2027-01-09, of 1381391

### What was tried
All of it was done on the built server, with made-up data. No wrong depth, route or plan turned up.
- 300 drawn rivers with faulty sounders and gaps in two gauges' reports, against a separate model of
  README.md and NOTES.md: `DEPTH`, `BOATS`, 7,500 routes, and 12,000 plans with and without `shortest`.
  They all agreed. The model didn't check that a way is the cheapest, or a leg the farthest allowed.
- Odd numbers, times and bytes, lines of 512 and 513 bytes, strangers, and uploads that are cut off or
  miscounted. Forty boats at once, a kill and a restart, a second server on the same data, a data folder
  behind a link, and a journal cut short, which is refused with exit code 4.
- Full servers of several shapes, 60 gauges with a report a minute for 30 days, and strangers who never
  read their replies.

### Bugs
**1. With the 1 GB that README.md asks for, a server that's nearly full answers no query.**
- *Input.* Start it with `STET_MEMORY=1G`, as test/run.stet does, and one gauge that has read 20.00 daily
  for 14 days. Take a block of 200 rows of 2,000 cells, north and east from 0,0, with the gauge and the
  landing `a` in its first cell and `b` in its last. Sound each cell five times at 6.00, from 1 to 5 hours
  ago, an hour apart. Eight boats with names of 4 bytes upload 250,000 of those each, and every upload gets
  `OK 0`. Ask `DEPTH 0.00025 0.00025`, `ROUTE a b`, `PLAN a b 4` or, signed in, `BOATS`.
- *Right answer.* An `OK` to each, with a depth of 6.00. README.md says that it holds 2,000,000 soundings,
  and "Memory peaked at about 740 MB, so give it 1 GB". Rules 4 and 13 promise a route and a plan. Boats
  that pass over the same water several times are the ordinary case.
- *What it did.* It reset the connection for each of the four, with no reply, and again after a restart.
  With `STET_MEMORY=2G` it answers all four, and peaks at 904 MB, or 1,113 MB if the names have 40 bytes.
- *Other inputs that do the same.*
  - 1,800,000 soundings, five to a cell, or 1,600,000 if the boats' names have 28 bytes.
  - 2,000,000 soundings, one to a cell, if the names have 28 bytes. The log then says `task stopped: Memory`.
  - Strangers can bring it on. Eight boats each sound the same 250,000 cells, ten abreast, and a signed-in
    boat gets its `ROUTE` of 25,005 cells. Then 15 strangers each send that `ROUTE` ten times, and read
    nothing. The boat's own was reset five times running, over about 40 s.

**2. A boat still gets `ERR full` after all of its soundings have expired.** This one is small.
- *Input.* Just after the server starts, a boat uploads 250,000 soundings that will expire in two minutes.
  A second after they have, it uploads one new sounding, of 1.00.
- *Right answer.* `OK 0`. README.md says that an upload gets `ERR full` "until some expire".
- *What it did.* `ERR full`. The same upload was accepted once the server had run for ten minutes.

### For the owner to decide
Each of these follows README.md or NOTES.md, but could hurt a captain, and nothing in the reply warns of it.
Those that tell of too much water come first.
1. **A sounder that's caught reading deep is trusted again when the crossings expire.** Ana read 8.00 in 12
   cells where Bo read 2.00, and was `doubted`. The moment those expired, a route opened at 8.00 on her word
   alone, along a track from an hour before. A boat that's 6 m too deep in all of 9 crossings is trusted too.
2. **Two sounders that are wrong alike erase a true shoal.** Ana found 2.00 in 12 cells. An hour later Bo
   and Cy each read 5.00 there, and the route went from 2.00 to 5.00.
3. **A mistyped level among the earlier reports adds water.** The river stood at 20.00 throughout, but one
   daily report said 17.00. Soundings of 2.00 from that time gave a route of 4.97. A typo that's sent twice,
   a second apart, also confirms itself: 23.00 for 20.00 turned 2.00 into 4.97.
4. **A typo locks out the true levels after it.** After 18.40 and then a mistyped 21.40, reports of 18.40 two
   and three hours later got `ERR jump`, and 2.00 m of water was told as 2.47. A real fall of 1.70 m in six
   hours is refused too, and 3.00 m that had become 1.30 was told as 2.88.
5. **A crest within a long gap isn't seen.** With reports of 20.00 ten days apart, a sounding of 5.00 from
   a day into the gap is told as 4.52, however high the river stood then.
6. **A shoal is skipped if it's written too finely,** as in a depth of `0.914` or a latitude of
   `-3.1402500000000003`. The boat is told `bad`, but a captain still reads 5.00 there. The same goes for a
   shoal in an upload that gets `ERR full`.
7. **A short leg that can't be joined is marked only by its length.** In the ticket's case 2,
   `PLAN west east 2.01 336 1000` keeps all four legs, one of 62 m. This is NOTES.md's open question. With a
   need of 1.50, joining cuts the plan's depth from 5.00 to 2.00, as the ticket asks.
8. **One broken sounder can close the river.** A single 0 gave `ERR dry`. Ten of them, in cells off the route,
   made the true boat `doubted`, and its whole track `unmeasured`.

## 2027-01-09, of 290b500

### What was tried
This one looked where the review above didn't. The code is the same, so that review's bugs still stand. All of
it was done on the built server, with made-up data. Only the first item turned up bugs.
- The checking of boats against each other, where it meets a gauge's gap, a tie, a bar that moves, a sounder
  that breaks, and a change of boats or gauges across a restart.
- 5,000 drawn plans, in whose 4,527 `ERR shallow` and `ERR stale` no cell was up a dead end.
- Odd river files and tokens, noise in an upload that looks like HTTP or a command, long lines split across
  packets, clients that close their sending side, and a link of 700 bytes a second in each direction.
- 30 kills and shutdowns while four boats wrote, a write that fails, a data folder that's replaced or removed
  while in use, and flipped bytes or a missing file in it. Each time the confirmed soundings were kept, or the
  server refused the write or didn't start.
- A full server that expires and fills again, reports during long queries, 1,000 boats on one track, 1,000
  gauges (8 s a query), and a gauge that reports every second.

### Bugs
Both follow NOTES.md's finer rule for crossings, and break a rule that it says must always hold. In each,
"the reach" is 12 cells in a row, with the landing `a` in the first and `b` in the last.

**1. A gap in a gauge's reports can erase a shoal, or open water on a faulty sounder's word.**
- *Input.* The gauge read 21.20 five days ago, and 20.00 two days ago, yesterday and now. In 30 cells off the
  reach, Ana found 6.03 at 85 hours ago, and Bo and Cy each found 6.00 at 83 hours ago, so all three agree. In
  the reach, Ana found 2.00 two hours ago, and Bo and Cy each read 6.00 an hour ago. Ask `ROUTE a b` and
  `PLAN a b 3`.
- *Right answer.* `depth 2.00` and `ERR shallow`. Rule 9 says that a long gap "never gives me more water than
  the straight line between them would". Those are the server's own answers if the gauge also reports that
  line's 20.80 and 20.40, and `BOATS` then has `ana confirmed 30 0 12`.
- *What it did.* `depth 6.00` for both, with no warning. `BOATS` had `ana reads_shallow 0 0 12`.
- *Other inputs.* The river falls evenly from 22.00 to 20.00, from 12 days ago until 2 days ago, and the gauge
  misses the nine daily reports between. Ana and Bo cross in 12 cells off the reach, and Ana alone sounded the
  reach an hour ago.
  - Ana's sounder reads 2 m deep: she has 6.00 at 169 hours ago, where Bo has 4.00 at 167. With the daily
    reports she's `doubted`, and the reach is `unmeasured`. With the gap she's `confirmed`, and it opens at
    her 4.00.
  - Both sounders are true: Bo has 4.00 at 169 hours ago, and Ana 4.00 at 167. With the gap she's `doubted`,
    and her fresh track is `unmeasured`. With the daily reports, both are `confirmed`.
  - It isn't rare. With the two times drawn from the last 14 days, the gap confirmed a sounder that's 1.5 m deep
    in 21 of 100 draws, and doubted a true one in 10 of 100. With the daily reports, neither ever happened.

**2. When as many boats find a shoal as miss it, the shoal is erased.**
- *Input.* The gauge has read 20.00 daily for 14 days. Two boats each found 2.00 all along the reach, two hours
  ago. Two others each read 5.00 there, an hour ago. Ask `ROUTE a b` and `PLAN a b 3 6`.
- *Right answer.* No more than 2.00, and no plan. SPEC.md says that a credible shallow reading is never averaged
  away by deeper ones, and rule 8 that it stands "unless its boat is outvoted". Two against two is a tie.
  README.md's limit, which is item 2 for the owner above, is only that two can outvote *one*.
- *What it did.* `depth 5.00` for both. The two that found the shoal were `reads_shallow 0 0 12`, and the other
  two `confirmed 12 0 0`. Before the last upload, the first two were `confirmed`, and the depth was 2.00. It's
  the same with three against three, and ten against ten.

### For the owner to decide
These follow README.md and NOTES.md, or neither speaks of them. Those that tell of too much water come first.
1. **A sounder that breaks on a boat's regular run isn't caught.** Ana found 4.00 in 100 cells ten days ago. Today
   she read 10.00 there, where Bo and Cy found 4.00. Only her shallowest sounding votes, so she was
   `confirmed 100 0 0`, and her new track elsewhere opened at 8.00. Without the old pass, she's `doubted`.
2. **A renamed boat confirms itself.** Bo read 8.00 where Ana had found 2.00, and was `doubted`. His token was
   then given a new name, and he sent the same upload again. His two names outvoted Ana, and the route went
   from 2.00 to 8.00.
3. **Adding a gauge to the river file drops what the old one knew of those cells.** A 6.00 from before a fall of
   3 m in three days was told as 3.00, and as 4.56 once a nearer gauge had made its first report. And until a new
   gauge reports, crossings near it don't count, so a boat that was `doubted` there opened a route elsewhere.
4. **A bar that really moves gets true boats doubted.** Two boats found 6.00 in 12 cells ten days ago, and two
   others found 4.00 there today, and agreed on 5.00 in 12 more. All four were `doubted`, and the water that two
   had agreed on an hour before was `unmeasured`.
5. **A boat that sends a long backlog before it reads any reply stalls.** With 30 uploads of 5,000 expired lines
   and then a fresh shoal, the connection was reset after 60 s, and the shoal wasn't stored. It worked with 20,
   and with 40 if the boat read as it sent. README.md's example sends first and reads later, and doesn't warn.
6. **Two slips in the tokens.** One with a space in it is accepted at the start, but can never sign in. And given
   `token:name` for `name:token`, the server refused to start, but printed the token in its error.
