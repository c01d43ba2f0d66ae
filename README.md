# Today's Channel Through the Sandbars

A TCP server that collects riverboats' soundings and shore gauges' levels. It corrects the soundings
to the river's present level, checks boats against each other, lets evidence expire after 14 days,
and tells a captain the way with the most water between two landings, or plans a passage in legs.

## Run it
Build it with `stet build`. The river file names the gauges and landings. Put each landing on the
water where boats tie up, since a route has to start and end in a cell that's been sounded.

    export BOAT_TOKENS=ana:example-token-for-ana GAUGE_TOKENS=manaus:example-token-for-manaus
    tmp/main --listen 127.0.0.1:9000 --river river.example.json --data data

Each variable is a list of `name:token`, with commas between. Use random tokens of 16 bytes or more.
They travel unencrypted, so use a tunnel on a network that you don't trust.

Then, in another bash, play a gauge, a boat and a captain. The river has dropped 30 cm since
yesterday's soundings:

    yesterday=$(date -u -d '1 day ago' +%FT%TZ) now=$(date -u +%FT%TZ)
    exec 3<> /dev/tcp/127.0.0.1/9000
    printf '%s\n' 'GAUGE example-token-for-manaus' "LEVEL $yesterday 18.40" "LEVEL $now 18.10" \
      'BOAT example-token-for-ana' 'UPLOAD 4' \
      "$yesterday -3.1428 -60.0237 6.5" "$yesterday -3.1429 -60.0233 3.2" \
      "$yesterday -3.1429 -60.0232 7.9" "$yesterday -3.1433 -60.0229 5.8" \
      'ROUTE market fuel-barge' >&3
    head -12 <&3

After five `OK 0`, it prints this, give or take ten minutes in the ages:

    OK 6
    depth 2.90
    shallowest -3.14275 -60.02325 2.90 24h00m 24h00m
    stalest -3.14275 -60.02375 6.20 24h00m 24h00m
    via -3.14275 -60.02375 6.20 24h00m 24h00m
    via -3.14275 -60.02325 2.90 24h00m 24h00m
    via -3.14325 -60.02300 5.50 24h00m 24h00m

To get legs that you can steer, for a boat that needs 2.50 m of water:

    echo 'PLAN market fuel-barge 2.50' >&3
    head -8 <&3

That's 55 m due east, and then 62 m on a heading of 153:

    OK 7
    depth 2.90
    distance 117
    shallowest -3.14275 -60.02325 2.90 24h00m 24h00m
    stalest -3.14275 -60.02375 6.20 24h00m 24h00m
    start -3.14275 -60.02375
    leg -3.14275 -60.02325 090 55 2.90
    leg -3.14325 -60.02300 153 62 2.90

For a tow that can't steer a leg of under 100 m, `PLAN market fuel-barge 2.50 336 100` asks to have them
joined. Here they stay as they are, since one straight leg would touch a cell that nobody has measured.

A boat that needs 3 m gets `ERR shallow -3.14275 -60.02325 2.90 24h00m 24h00m`.

## The protocol
A request is a line of words, of up to 512 bytes. The reply is `OK n` and then n lines, or `ERR word`
([refusal.stet](src/refusal.stet) explains each word). Times are RFC 3339, positions are degrees with
up to 9 decimals, and lengths are meters with up to 2.

| Request | From | The reply's lines |
|-|-|-|
| `BOAT token`, `GAUGE token` | anyone | None. It signs the connection in. |
| `LEVEL time height` | a gauge | None. The height is on the gauge's own scale, from -100 to 500. |
| `UPLOAD n`, then n ≤ 5,000 lines of `time latitude longitude depth` | a boat | `line word` for each line that was skipped, counting from 1. The rest are saved together. |
| `ROUTE landing landing` | anyone | `depth meters`, `shallowest CELL`, `stalest CELL`, and `via CELL` for each cell in order |
| `PLAN from to need [hours [shortest]]` | anyone | `depth meters`, `distance meters`, `shallowest CELL`, `stalest CELL`, `start latitude longitude`, and `leg latitude longitude heading length depth` for each leg in order |
| `DEPTH latitude longitude` | anyone | `CELL` |
| `LANDINGS` | anyone | `name latitude longitude` |
| `GAUGES` | anyone | `name height age`, or `name silent` |
| `BOATS` | a boat or a gauge | `name standing agreeing deep shallow`, for boats whose tracks cross another's. The numbers count cells. |

`CELL` is the latitude and longitude of a cell's center, its depth now, the age of the sounding that
gives that depth, and how long ago a trusted boat last sounded it. `stalest` is the route's cell that
has gone longest without one.

A boat reports depth from the surface, and not from its keel, from 0 to 200 m. Cells are about 55 m
square, and a sounding every 25 m leaves an unbroken track.

`OK` means that a report is on disk. After `ERR down` or no reply it may not be, so send it again,
which is always safe. The server closes the connection after `down`, `unknown`, `token` and `denied`.

### Planning a passage
`from` and `to` are each a landing, or a position as one word, `latitude,longitude`. `need` is the water
that the boat needs, from 0.01 to 200 m. `hours` is a whole number from 1 to 336, and 336 if it's left
out. `shortest` is a whole number of meters from 0 to 1000, in digits alone, and 0 if it's left out. It
can only follow `hours`. A bad value gets `ERR bad`, ahead of `ERR no_landing`.

- **The way.** A cell is *usable* if `DEPTH` gives it at least `need`, and a trusted boat sounded it less
  than `hours` ago. `hours` never changes a depth, so an older shoal still counts. The way is the
  cheapest chain of usable cells, at `ROUTE`'s cost, and needn't have the most water.
- **The legs.** A leg is a straight line, in degrees, between the centers of two cells of the way. It
  *touches* every cell that it meets, even at just an edge or a corner. It's allowed if each of those is
  usable, and none is shallower than the shallowest cell of the stretch that it replaces, ends included.
  Each leg goes to the farthest cell, at most 100 steps on, to which one is allowed.
- **Joining.** A leg is *short* if its printed length is less than `shortest`. Going from the start, a
  short leg is joined to the one after it, by leaving out the waypoint between them, and the new leg is
  looked at in the same way. Then, if the last leg is short, it's joined to the one before it. A joined
  leg may span more than 100 steps, and may cut a corner and have less water than either old one. But
  it touches only usable cells. **Where joining would break that, a short leg stays,** so look at the
  lengths. The reply describes the plan after joining.
- **The reply.** A `leg` has the center where it ends, its heading from `000` to `359` clockwise from
  true north, its length in whole meters, and the least depth that it touches. A degree of latitude is
  111 km, and one of longitude is that times the cosine of the leg's middle latitude. `distance` adds up
  the printed lengths. `depth`, `shallowest` and `stalest` cover the start and all that the legs touch.

**Legs allow nothing for a boat's beam or drift.** One may pass within a meter of a bar, or of water
that nobody has measured.

If there's no way, the reply is the first of these that applies, and the connection stays open:

| Reply | Why | The cell |
|-|-|-|
| `ERR unmeasured latitude longitude` | No chain of charted cells joins the ends. | The start, if it isn't charted. Otherwise the nearest to the end, in degrees, that a chain from the start reaches. Ties go south, then west. |
| `ERR shallow CELL` | Every chain has too little water, or none. | The shallowest of a chain with the most water, which shows how much to unload. |
| `ERR stale CELL` | Every chain that's deep enough is too old. | The stalest of the freshest such chain, which shows what `hours` would do. |

### Keeping a gauge
- **To correct a report,** send `LEVEL` again with the same time and the right height. Do that before
  your next report, since a true level that's far from a wrong one gets `ERR jump`.
- **To confirm a flood,** read the gauge again and send that with its own, later time. A minute later
  will do. Until then captains get only 0.50 m of the rise, and repeating the same time doesn't count.

## How it decides
- **Level.** A cell follows its nearest gauge, which must be within 250 km. Its water counts as
  unmeasured while that gauge has been silent for over 48 hours. Boats and gauges may report in
  either order.
- **Gaps.** Between reports at most 48 hours apart, the level is the straight line from one to the
  other. In a longer gap it's a range, which takes in both that line and the nearer report, give or
  take 2 cm for each whole hour. A captain is told the end with less water. The limit: a crest that
  rose past that range and fell again within the gap isn't seen. And a gauge that's silent for 30 days
  is forgotten, so there's no line across that gap.
- **Rises.** The present level is never taken as more than 0.50 m above the gauge's last report but
  one, by their times. So a big rise counts in full only once a second report bears it out, and a fall
  counts at once. A gauge with one report has no such cap, and `GAUGES` shows what was reported. The
  limit: a typo among the earlier reports is still believed.
- **Boats.** A boat is trusted until it has crossed others in 10 cells. From then on it's `confirmed`
  and trusted while it agrees in most of them, `reads_shallow` if it's outvoted as too shallow in
  three quarters, and otherwise `doubted`. A tie outvotes nobody, and its deeper boats count as deep.
  Only a trusted boat's soundings open a cell to routes. A standing comes only from unexpired
  soundings, so a boat whose sounder is repaired recovers within 14 days.
- **A sounder that breaks.** A crossing is judged by each boat's shallowest sounding in the cell. It's
  also deep if the boat's latest there is over 1 m deeper than the latest of most of the others. The
  limit: her earlier, true passes still count for her in cells where she hasn't been since.
- **Crossings in a gap.** Boats are compared as if the river had followed the straight line between two
  reports, however far apart they are. But a shallow crossing is counted only if it would be shallow
  wherever the river stood in its range. The limit: a gap can leave a shallow sounder trusted, so that
  its track opens water, and it still votes when the others are judged.
- **Depth.** A cell is as deep as its shallowest unexpired sounding, from any boat. A sounding is set
  aside only if its boat `reads_shallow` and a `confirmed` boat has sounded the cell since, in a later
  ten minutes. The limit: two sounders that are wrong alike confirm each other, and can still outvote
  a true one.

NOTES.md has the finer rules.

## Limits
- A sounding lasts 14 days everywhere, even in a reach where the bars move faster.
- The nearest gauge is the nearest in a straight line, which at a confluence may be on the other
  river. Tides aren't modeled.
- One shallow reading can close a cell. A 0 from a sounder that lost the bottom can't be told from a
  new bar, and nobody can withdraw it.
- Anyone can read routes and plans, which show where and when boats have passed, without their names.

It holds 2,000,000 unexpired soundings, and 250,000 for one boat, counting one for each boat, cell and
ten minutes. Past that, an upload gets `ERR full` until some expire, and a new shoal in it isn't shown. So
does a gauge's level once it has 50,000 from the last 30 days, so have it report at most once a minute.

`ROUTE`, `PLAN`, `DEPTH` and `BOATS` each work from all the soundings, one query at a time, and one that
waits 30 s in all for its turn gets `ERR busy`. A signed-in boat or gauge waits for two strangers' queries
at most, however many are waiting.

Replies of over 8 KB share 100 MB while they wait to be read, which is enough for the longest. When a new
one doesn't fit, room is made by resetting clients that have taken nothing for 2 s, the longest stalled
first. A stranger's reply gives way to a boat's or a gauge's even if it's being read, and never the other
way around. If that wouldn't make room, nobody is reset, and the new query gets `ERR busy`.

On a full server a query took 0.6 to 4 s, or up to 13 s for a plan of 2 million legs along one winding
track, with or without `shortest`.

**Give it 1.5 GB,** as `STET_MEMORY=1536M`, and 6 MB more for each gauge after the twentieth. It allows
4,096 connections for each GB. The worst load ([worst.stet](slow/worst.stet)) has a full server, the longest
names, plan and route, 20 gauges with full quotas, an unread route, nearly every connection waiting with
queries, and every sounding being uploaded again. That passed with 1.2 GB, and failed with 1 GB. Without
that crowd and those uploads, 1 GB was enough for each fill that was tried, unread replies included. The
system's own buffers for sockets come on top, so leave room for them in a container.

## What's proved
These hold for all inputs and all stored data, whenever the server answers. That it does answer isn't
proved: a query that runs out of memory gets no reply. The proofs take the word of Stet's libraries for
what the store, the token check and a connection do.

**Who reports** ([talk.stet](src/talk.stet), [access.stet](src/access.stet))
- A report is stored only under the name that the connection's latest sign-in gave, which is the owner
  of its token: a boat for soundings, and a gauge for a level. So after a failed sign-in nothing is
  stored. `BOATS` isn't answered without a sign-in.

**What's stored** ([state.stet](src/state.stet))
- An upload gets `OK` only once the store has confirmed it. Each line is then listed as skipped, or
  stored at no more than its depth. A line is skipped only if it's unreadable, in the future, expired
  or far from every gauge.
- An upload is refused as `full` just when the store would hold more than the limits above. That expired
  soundings are first removed to make room is only tested.
- An upload only adds soundings of its own boat, makes them shallower, or removes expired ones. Lines
  that are stored already change no unexpired sounding.
- No change, whoever makes it, deepens a stored sounding or removes one before it expires. That's
  checked on every write too.
- A level that gets `OK` is stored, and isn't removed until it's 30 days old.

**The river's level** ([levels.stet](src/levels.stet), [river.stet](src/river.stet))
- A cell follows its nearest gauge within 2.25 degrees (250 km), and uses all of that gauge's stored
  reports.
- The level at any time is a range, worked out just as "Gaps" above and NOTES.md say. Between two stored
  reports, it always includes the straight line from one to the other.
- The present level is the low end of that range now, or 0.50 m above the last report but one if
  that's less.
- The depths by which boats are compared come from the straight line, however far apart its two reports
  are. The range is only for the safeguard on shallow crossings.
- A sounding is corrected from the highest level of its ten minutes (at either end, or in a report) to
  the present level. A past sounding never gains more than the biggest rise between any two of the
  gauge's stored reports, which may both be older than it.

**Boats** ([voting.stet](src/voting.stet))
- Every boat's counts and standing are exactly what the rules here and in NOTES.md give, for any
  number of boats.
- A boat `reads_shallow` only if, in at least 8 cells, two other boats both found over a meter more,
  wherever the river stood within its range.
- A crossing counts as shallow only if the boats that found that much more outnumber all the rest that
  vote there.

**The chart** ([chart.stet](src/chart.stet), [queries.stet](src/queries.stet))
- A cell is *charted*, or counts as measured, exactly when a trusted boat sounded it less than 14 days
  ago and its gauge has reported in the last 48 hours.
- Its depth is that of one corrected sounding, and never an average. No unexpired sounding there shows
  less once it's corrected, unless its boat `reads_shallow` and a `confirmed` boat has been there since.

**The route** ([route.stet](src/route.stet), [grid.stet](src/grid.stet))
- A route runs from one landing to the other, edge to edge, through charted cells alone. Its stated
  depth is exactly that of its shallowest cell, and is above zero. No other way has more water, and
  none with as much is cheaper.
- The search always ends, and refuses only if no way has any water.
- Two positions within half a cell of each other are in the same cell, or in cells that touch.

**The plan** ([plan.stet](src/plan.stet), [legs.stet](src/legs.stet), [joins.stet](src/joins.stet),
[grid.stet](src/grid.stet))
- The legs, joined or not, run from one end to the other, each from where the last one ended. None
  touches a cell that's unmeasured, too old or too shallow, even at a single point.
- A leg's depth is exactly that of the shallowest cell that it touches. The plan's shallowest and stalest
  cells are exactly those among its start and all that its legs touch.
- The way is a cheapest one through usable cells. Before joining, each leg goes as far along it as is
  allowed, and with a `shortest` of 0 those legs are the plan.
- Joining only leaves waypoints out, and never adds or moves one. That short legs do get joined, and
  no others, is only tested.
- The search always ends, and refuses only if no chain of usable cells joins the ends.
- A refusal is the first that applies of `unmeasured`, `shallow` and `stale`. `unmeasured` names the cell
  that the table above gives. The other two name a cell that's exactly as shallow or as stale as the
  best chain's worst, and that can be reached from both ends through cells that are no worse.

**The reply** ([queries.stet](src/queries.stet), [talk.stet](src/talk.stet))
- An `OK` to `ROUTE` has that route's depth, its shallowest and stalest cells, and each of its cells
  in order with its charted depth. An `OK` to `DEPTH` has the chart's depth for the cell. An `OK` to
  `PLAN` has that plan's depth, its shallowest and stalest cells, its start, and each leg in order with
  its end and its depth. Those lines are what's sent, in order.
- The room that's granted to unread replies never adds up to more than its limit
  ([unread.stet](src/unread.stet)). That each long reply asks for its room is only tested.

### Where the proofs stop
No proof can show that the reports are true, or that the real river kept within a level's range. That a
gauge's reports come from the store in order is checked at each query. The rest is only tested:
- Reading the river file, requests and an upload's lines, finding a landing by its name, and writing
  positions, lengths and ages as text.
- A leg's heading and length, a plan's distance, and that the cell in `ERR shallow` or `ERR stale` isn't
  up a dead end.
- That a query is given the latest saved data, and that queries, reports and the removal of old data are
  given the present time.
- That confirmed reports survive a crash, a power loss or a failing disk, and that uploads made at
  the same time all count.
- That a gap counts each crossing as the line's own reports would, or leaves a shallow one uncounted,
  and that a rise within a sounding's ten minutes isn't counted twice.
- That a right token is accepted, that a level which jumps is refused, and that expired data is removed
  and fills no quota.
- That the report which begins a long gap is kept past 30 days while a sounding may need it.
- That a sounding is set aside whenever the rule allows. That no other is set aside is proved.
- The order in which queries take turns, how long they wait, and which unread reply gives way.
- The replies to `LANDINGS`, `GAUGES` and `BOATS`, the `ERR` lines, and when a connection is closed.
- That a stranger's replies and the log give away no token, and the replies no boat's name.
- That a query doesn't crash while it draws the chart, looks at the cells that a leg touches, does
  arithmetic on positions and costs, or writes its reply. The rest of each search is proved not to.
- How much time and memory a query takes.

The tests also compare the replies with a plain version's, for drawn fleets with faulty sounders
([fleet.tests](src/fleet.tests)), and the plans for drawn patches of river
([plan.tests](src/plan.tests)). All of their data is made up. slow/worst.stet takes several minutes, so
the gate doesn't run it. After a change that could take memory, build it with `stet build`, and run it in
an empty folder, with the server's path in `PROGRAM` and a free port in `PORT`.

## The code
In src/, `talk` handles a connection, with `protocol` and `access`. `state` stores reports as they
came, and `sweep` removes old ones. `queries` answers from them: `levels` and `crosscheck` feed
`chart`, and `route` searches it. `plan` searches its usable part, `legs` straightens that way, and
`joins` joins the short legs. `turns` decides whose query runs next, and `unread` sends the replies.
`voting` has the rules that
`crosscheck` is proved to follow, and src/proofs/ has the lemmas.
