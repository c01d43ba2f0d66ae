# Reviews

## 2027-01-09, of 1381391

### What was tried
All of it was done on the built server, with made-up data. No wrong depth, route or plan turned up.
- 300 drawn rivers with faulty sounders and gaps in two gauges' reports, against a separate model of
  README.md and NOTES.md: `DEPTH`, `BOATS`, 7,500 routes, and 12,000 plans with and without `shortest`.
  They all agreed. The model didn't check that a way is the cheapest, or a leg the farthest allowed.
- Odd numbers, times and bytes, lines of 512 and 513 bytes, strangers, and uploads that are cut off or
  miscounted. Forty boats at once, a kill and a restart, a second server on the same data, a data folder
  behind a link, and a journal cut short, which is refused with exit code 4.
- Full servers of several shapes, 60 gauges with a report a minute for 30 days, and strangers who never
  read their replies.

### Bugs
**1. With the 1 GB that README.md asks for, a server that's nearly full answers no query.**
- *Input.* Start it with `STET_MEMORY=1G`, as test/run.stet does, and one gauge that has read 20.00 daily
  for 14 days. Take a block of 200 rows of 2,000 cells, north and east from 0,0, with the gauge and the
  landing `a` in its first cell and `b` in its last. Sound each cell five times at 6.00, from 1 to 5 hours
  ago, an hour apart. Eight boats with names of 4 bytes upload 250,000 of those each, and every upload gets
  `OK 0`. Ask `DEPTH 0.00025 0.00025`, `ROUTE a b`, `PLAN a b 4` or, signed in, `BOATS`.
- *Right answer.* An `OK` to each, with a depth of 6.00. README.md says that it holds 2,000,000 soundings,
  and "Memory peaked at about 740 MB, so give it 1 GB". Rules 4 and 13 promise a route and a plan. Boats
  that pass over the same water several times are the ordinary case.
- *What it did.* It reset the connection for each of the four, with no reply, and again after a restart.
  With `STET_MEMORY=2G` it answers all four, and peaks at 904 MB, or 1,113 MB if the names have 40 bytes.
- *Other inputs that do the same.*
  - 1,800,000 soundings, five to a cell, or 1,600,000 if the boats' names have 28 bytes.
  - 2,000,000 soundings, one to a cell, if the names have 28 bytes. The log then says `task stopped: Memory`.
  - Strangers can bring it on. Eight boats each sound the same 250,000 cells, ten abreast, and a signed-in
    boat gets its `ROUTE` of 25,005 cells. Then 15 strangers each send that `ROUTE` ten times, and read
    nothing. The boat's own was reset five times running, over about 40 s.

**2. A boat still gets `ERR full` after all of its soundings have expired.** This one is small.
- *Input.* Just after the server starts, a boat uploads 250,000 soundings that will expire in two minutes.
  A second after they have, it uploads one new sounding, of 1.00.
- *Right answer.* `OK 0`. README.md says that an upload gets `ERR full` "until some expire".
- *What it did.* `ERR full`. The same upload was accepted once the server had run for ten minutes.

### For the owner to decide
Each of these follows README.md or NOTES.md, but could hurt a captain, and nothing in the reply warns of it.
Those that tell of too much water come first.
1. **A sounder that's caught reading deep is trusted again when the crossings expire.** Ana read 8.00 in 12
   cells where Bo read 2.00, and was `doubted`. The moment those expired, a route opened at 8.00 on her word
   alone, along a track from an hour before. A boat that's 6 m too deep in all of 9 crossings is trusted too.
2. **Two sounders that are wrong alike erase a true shoal.** Ana found 2.00 in 12 cells. An hour later Bo
   and Cy each read 5.00 there, and the route went from 2.00 to 5.00.
3. **A mistyped level among the earlier reports adds water.** The river stood at 20.00 throughout, but one
   daily report said 17.00. Soundings of 2.00 from that time gave a route of 4.97. A typo that's sent twice,
   a second apart, also confirms itself: 23.00 for 20.00 turned 2.00 into 4.97.
4. **A typo locks out the true levels after it.** After 18.40 and then a mistyped 21.40, reports of 18.40 two
   and three hours later got `ERR jump`, and 2.00 m of water was told as 2.47. A real fall of 1.70 m in six
   hours is refused too, and 3.00 m that had become 1.30 was told as 2.88.
5. **A crest within a long gap isn't seen.** With reports of 20.00 ten days apart, a sounding of 5.00 from
   a day into the gap is told as 4.52, however high the river stood then.
6. **A shoal is skipped if it's written too finely,** as in a depth of `0.914` or a latitude of
   `-3.1402500000000003`. The boat is told `bad`, but a captain still reads 5.00 there. The same goes for a
   shoal in an upload that gets `ERR full`.
7. **A short leg that can't be joined is marked only by its length.** In the ticket's case 2,
   `PLAN west east 2.01 336 1000` keeps all four legs, one of 62 m. This is NOTES.md's open question. With a
   need of 1.50, joining cuts the plan's depth from 5.00 to 2.00, as the ticket asks.
8. **One broken sounder can close the river.** A single 0 gave `ERR dry`. Ten of them, in cells off the route,
   made the true boat `doubted`, and its whole track `unmeasured`.
