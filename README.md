# Today's Channel Through the Sandbars

Sandbars on the Amazon move faster than charts are printed. This TCP server finds today's channel from
what the boats themselves have measured. Boats upload their *soundings*, which are depths with a time and
a position, and gauges on the shore report the river's level. The server corrects each sounding to the
present level, checks boats against each other where their tracks cross, and lets evidence expire after
14 days. A captain can then ask for the way with the most water between two landings, or for a plan of
straight legs to steer.

Read [Limits](#limits) before you rely on an answer.

## Run it
The server needs a river file, such as [river.example.json](river.example.json), which names the gauges
and the landings. It also needs a token for each boat and gauge that may report. This builds it and starts
it, from the project's top:

    stet build
    export BOAT_TOKENS=ana:example-token-for-ana GAUGE_TOKENS=manaus:example-token-for-manaus
    STET_MEMORY=1536M tmp/main --listen 127.0.0.1:9000 --river river.example.json --data data

It prints a few [warnings](#what-the-first-start-prints), and is ready once it says
`listening on 127.0.0.1:9000`.

Now, in another bash, play a gauge, a boat and a captain. (This uses GNU `date`.) The river has dropped
30 cm since yesterday's soundings:

    yesterday=$(date -u -d '1 day ago' +%FT%TZ) now=$(date -u +%FT%TZ)
    exec 3<> /dev/tcp/127.0.0.1/9000
    printf '%s\n' 'GAUGE example-token-for-manaus' "LEVEL $yesterday 18.40" "LEVEL $now 18.10" \
      'BOAT example-token-for-ana' 'UPLOAD 4' \
      "$yesterday -3.1428 -60.0237 6.5" "$yesterday -3.1429 -60.0233 3.2" \
      "$yesterday -3.1429 -60.0232 7.9" "$yesterday -3.1433 -60.0229 5.8" \
      'ROUTE market fuel-barge' >&3
    head -12 <&3

After five `OK 0`, it prints the route below, though the ages may be up to ten minutes more. The map is
divided into *cells* about 55 m square, and each `via` is one of them, with its depth today.

    OK 6
    depth 2.90
    shallowest -3.14275 -60.02325 2.90 24h00m 24h00m
    stalest -3.14275 -60.02375 6.20 24h00m 24h00m
    via -3.14275 -60.02375 6.20 24h00m 24h00m
    via -3.14275 -60.02325 2.90 24h00m 24h00m
    via -3.14325 -60.02300 5.50 24h00m 24h00m

Next, ask for legs that you can steer, for a boat that needs 2.50 m of water:

    echo 'PLAN market fuel-barge 2.50' >&3
    head -8 <&3

The plan is to go 55 m due east, and then 62 m on a heading of 153:

    OK 7
    depth 2.90
    distance 117
    shallowest -3.14275 -60.02325 2.90 24h00m 24h00m
    stalest -3.14275 -60.02375 6.20 24h00m 24h00m
    start -3.14275 -60.02375
    leg -3.14275 -60.02325 090 55 2.90
    leg -3.14325 -60.02300 153 62 2.90

For a tow that can't steer a leg of under 100 m, `PLAN market fuel-barge 2.50 336 100` asks to have them
joined. Here they stay as they are, since one straight leg would touch a cell that nobody has measured.

A boat that needs 3 m gets `ERR shallow -3.14275 -60.02325 2.90 24h00m 24h00m`.

### Settings
- **The river file** has a latitude and a longitude for each gauge and landing. Put each landing on the
  water where boats tie up, since a route has to start and end in a cell that's been sounded. The name of
  a boat, a gauge or a landing is 1 to 40 of `a-z`, `0-9`, `_` and `-`.
- **`BOAT_TOKENS` and `GAUGE_TOKENS`** are each a list of `name:token`, with commas between. Use random
  tokens of 16 bytes or more. Each gauge that has a token must be in the river file.
- **`--data`** names the folder that holds the reports, which is `data` if you leave it out.
- **Give it 1.5 GB of memory,** as `STET_MEMORY=1536M`, and 6 MB more for each gauge after the twentieth.
  The system's own buffers for sockets come on top, so leave room for them in a container.

### What the first start prints
None of these lines means that anything has failed.

| The line begins | What it means |
|-|-|
| `app: WARNING: the data folder has no store` | The server is starting with no reports, which is right the first time. From then on, set `DATA_THERE=1`, so that a mistyped folder or a missing disk stops it from starting empty. |
| `journal: state wasn't in data` | It has made a new, empty store in that folder. |
| `backup: the server doesn't know of any backup` | It hasn't been told of a copy of the data on another machine. It says so at each start until you set `BACKUP_SENT` as the line explains, or to `none` if you need no backup. |
| `memory: the limit is 1536 MB` | This repeats the limit that you gave it in `STET_MEMORY`. |

### Exit codes
Ctrl-C or SIGTERM stops the server cleanly.

| Code | What it means |
|-|-|
| 0 | It stopped cleanly. |
| 1 | It failed for a reason that isn't listed here, such as a port that's in use. |
| 2 | A setting is bad, such as a river file that's missing or a name that isn't allowed. |
| 3 | Another server is using the data folder. That one isn't disturbed. |
| 4 | The data is damaged. |
| 101, 102, 143 | These come from Stet itself, after a panic outside any request, when memory runs out, and when a shutdown interrupts a write. |

## The protocol
A request is a line of words, of up to 512 bytes. It ends with a line feed, which may follow a carriage
return. Commands are in capitals. The reply is `OK n` and then n lines, or else one line that begins with
`ERR` and [a word](#errors). Times are RFC 3339, positions are degrees with up to 9 decimals, and lengths
are meters with up to 2.

| Request | From | The reply's lines |
|-|-|-|
| `BOAT token`, `GAUGE token` | anyone | None. It signs the connection in. |
| `LEVEL time height` | a gauge | None. The height is on the gauge's own scale, from -100 to 500. |
| `UPLOAD n`, then n ≤ 5,000 lines of `time latitude longitude depth` | a boat | `line word` for each line that was skipped, counting from 1. The rest are saved together. |
| `ROUTE landing landing` | anyone | `depth meters`, `shallowest CELL`, `stalest CELL`, and `via CELL` for each cell in order |
| `PLAN from to need [hours [shortest]]` | anyone | `depth meters`, `distance meters`, `shallowest CELL`, `stalest CELL`, `start latitude longitude`, and `leg latitude longitude heading length depth` for each leg in order |
| `DEPTH latitude longitude` | anyone | `CELL` |
| `LANDINGS` | anyone | `name latitude longitude` |
| `GAUGES` | anyone | `name height age`, or `name silent` |
| `BOATS` | a boat or a gauge | `name standing agreeing deep shallow`, for boats whose tracks cross another's. The numbers count cells. |

`CELL` is the latitude and longitude of a cell's center, its depth now, the age of the sounding that
gives that depth, and how long ago a trusted boat last sounded it. The depth is negative if the bed is out
of the water. `stalest` is the route's cell that has gone longest without a trusted boat's sounding.

A boat reports depth from the surface, and not from its keel, from 0 to 200 m. A sounding every 25 m
leaves an unbroken track.

`OK` means that a report is on disk. After `ERR down` or no reply it may not be, so send it again,
which is always safe.

### Errors
The server closes the connection after the first four, and keeps it open after the rest. A skipped line
of an upload is listed with `bad`, `future`, `expired` or `no_gauge`.

| Word | Why |
|-|-|
| `unknown` | The line is empty or too long, isn't a command, has the wrong number of words, or has a bad count for `UPLOAD`. |
| `token` | The token is wrong. |
| `denied` | The connection hasn't signed in as the kind of sender that the request needs. |
| `down` | The report couldn't be saved. |
| `bad` | A value is malformed or out of range. |
| `future` | The time hasn't come yet. |
| `expired` | The sounding is 14 days old, or the level is 30 days old. |
| `jump` | The level is too far from the gauge's report before or after it. |
| `no_gauge` | The position is too far from every gauge. |
| `no_landing` | There's no landing of that name. |
| `unmeasured` | The cell isn't charted, or no chain of charted cells joins the two ends. |
| `dry` | Every measured way for a `ROUTE` crosses a bar that's out of the water. |
| `shallow`, `stale` | Every way for a `PLAN` has too little water, or is too old. |
| `full` | The sender's quota, or the server's, is used up. |
| `busy` | The server can't do it now, so try again. One that has no room for a new connection says this and closes it. |

### Planning a passage
`from` and `to` are each a landing, or a position as one word, `latitude,longitude`. `need` is the water
that the boat needs, from 0.01 to 200 m. `hours` is a whole number from 1 to 336, and 336 if it's left
out. `shortest` is a whole number of meters from 0 to 1000, in digits alone, and 0 if it's left out. It
can only follow `hours`. A bad value gets `ERR bad`, ahead of `ERR no_landing`.

- **The way.** A cell is *usable* if `DEPTH` gives it at least `need`, and a trusted boat sounded it less
  than `hours` ago. `hours` never changes a depth, so an older shoal still counts. The way is the
  cheapest chain of usable cells, at `ROUTE`'s cost, and needn't have the most water.
- **The legs.** A leg is a straight line, in degrees, between the centers of two cells of the way. It
  *touches* every cell that it meets, even at just an edge or a corner. It's allowed if each of those is
  usable, and none is shallower than the shallowest cell of the stretch that it replaces, ends included.
  Each leg goes to the farthest cell, at most 100 steps on, to which one is allowed.
- **Joining.** A leg is *short* if its printed length is less than `shortest`. Going from the start, a
  short leg is joined to the one after it, by leaving out the waypoint between them, and the new leg is
  looked at in the same way. Then, if the last leg is short, it's joined to the one before it. A joined
  leg may span more than 100 steps, and may cut a corner and have less water than either old one. But
  it touches only usable cells. **Where joining would break that, a short leg stays,** so look at the
  lengths. The reply describes the plan after joining.
- **The reply.** A `leg` has the center where it ends, its heading from `000` to `359` clockwise from
  true north, its length in whole meters, and the least depth that it touches. A degree of latitude is
  111 km, and one of longitude is that times the cosine of the leg's middle latitude. `distance` adds up
  the printed lengths. `depth`, `shallowest` and `stalest` cover the start and all that the legs touch.

If there's no way, the reply is the first of these that applies, and the connection stays open:

| Reply | Why | The cell |
|-|-|-|
| `ERR unmeasured latitude longitude` | No chain of charted cells joins the ends. | The start, if it isn't charted. Otherwise the nearest to the end, in degrees, that a chain from the start reaches. Ties go south, then west. |
| `ERR shallow CELL` | Every chain has too little water, or none. | The shallowest of a chain with the most water, which shows how much to unload. |
| `ERR stale CELL` | Every chain that's deep enough is too old. | The stalest of the freshest such chain, which shows what `hours` would do. |

### Keeping a gauge
- **To correct a report,** send `LEVEL` again with the same time and the right height. Do that before
  your next report, since a true level that's far from a wrong one gets `ERR jump`.
- **To confirm a flood,** read the gauge again and send that with its own, later time. A minute later
  will do. Until then captains get only 0.50 m of the rise, and repeating the same time doesn't count.

## How it decides
- **Level.** A cell follows its nearest gauge, which must be within 250 km. Boats and gauges may report
  in either order.
- **Gaps.** Between reports at most 48 hours apart, the level is the straight line from one to the
  other. In a longer gap it's a range, which takes in both that line and the nearer report, give or
  take 2 cm for each whole hour. A captain is told the end with less water.
- **Rises.** The present level is never taken as more than 0.50 m above the gauge's last report but
  one, by their times. So a big rise counts in full only once a second report bears it out, and a fall
  counts at once. A gauge with one report has no such cap, and `GAUGES` shows what was reported.
- **Boats.** A *crossing* is a cell that a boat and at least one other have sounded. A boat is `unchecked`
  and trusted until 10 of its crossings count. From then on it's `confirmed` and trusted while it agrees
  in most of them, `reads_shallow` if it's outvoted as too shallow in three quarters, and otherwise
  `doubted`. A tie outvotes nobody, and its deeper boats count as deep. A standing comes only from
  unexpired soundings, so a boat whose sounder is repaired recovers within 14 days.
- **A sounder that breaks.** A crossing is judged by each boat's shallowest sounding in the cell. It's
  also deep if the boat's latest there is over 1 m deeper than the latest of most of the others.
- **Crossings in a gap.** Boats are compared as if the river had followed the straight line between two
  reports, however far apart they are. But a shallow crossing is counted only if it would be shallow
  wherever the river stood in its range.
- **The chart.** A cell is *charted*, or counts as measured, if a trusted boat sounded it less than 14
  days ago and its gauge has reported in the last 48 hours. Routes and plans use no other cells.
- **Depth.** A cell is as deep as its shallowest unexpired sounding, from any boat. A sounding is set
  aside only if its boat `reads_shallow` and a `confirmed` boat has sounded the cell since, in a later
  ten minutes.

[NOTES.md](NOTES.md) has the finer rules, and those that must always hold.

## Limits
### Soundings and legs
- **Legs allow nothing for a boat's beam or drift.** One may pass within a meter of a bar, or of water
  that nobody has measured.
- A sounding lasts 14 days everywhere, even in a reach where the bars move faster.
- A number with too many decimals is `bad`, and isn't rounded. So that line of an upload is skipped, and a
  captain isn't told of its shoal. Nor is a captain told of a shoal in an upload that got `ERR full`.
- One shallow reading can close a cell. A 0 from a sounder that lost the bottom can't be told from a
  new bar, and nobody can withdraw it.

### The river's level
- The nearest gauge is the nearest in a straight line, which at a confluence may be on the other
  river. Tides aren't modeled.
- A crest that rose past a long gap's range, and fell again within the gap, isn't seen. A gauge that's
  silent for 30 days is forgotten, so there's no line across that gap.
- A typo among a gauge's earlier reports is believed. A mistyped level that's sent again with a later time
  bears itself out.
- A very fast fall is refused as a jump, even if it's true.
- A new gauge takes over its cells without the old one's history.

### Checking boats
- Two sounders that are wrong alike confirm each other, and can outvote a true one.
- One boat under two names votes twice, and can confirm itself.
- A doubted boat is trusted again when its crossings expire.
- When a boat's sounder breaks, her earlier, true passes still count for her in cells where she hasn't
  been since.
- A gauge's gap can leave a shallow sounder trusted, so that its track opens water, and it still votes
  when the others are judged.
- A bar that moves, or a sounder stuck at 0, can get true boats doubted where they have few other
  crossings.

### Tokens and privacy
- Tokens travel unencrypted, so use a tunnel on a network that you don't trust.
- A token can't have a space. Writing `token:name` for `name:token` may print the token, or take it as a
  name.
- Anyone can read routes and plans, which show where and when boats have passed, without their names.

### Storage, time and memory
- The server holds 2,000,000 unexpired soundings, and 250,000 for one boat, counting one for each boat,
  cell and ten minutes. Past that, an upload gets `ERR full` until some expire.
- A gauge's level gets `ERR full` once it has 50,000 from the last 30 days, so have it report at most once
  a minute.
- A boat has to read its replies while it sends a long backlog. Otherwise the server stops reading, and
  resets the connection after 60 s.
- `ROUTE`, `PLAN`, `DEPTH` and `BOATS` each work from all the soundings, one query at a time, and one that
  waits 30 s in all for its turn gets `ERR busy`. A signed-in boat or gauge waits for two strangers'
  queries at most, however many are waiting.
- On a full server a query took 0.6 to 4 s, or up to 13 s for a plan of 2 million legs along one winding
  track, with or without `shortest`.
- Replies of over 8 KB share 100 MB while they wait to be read, which is enough for the longest. When a
  new one doesn't fit, room is made by resetting clients that have taken nothing for 2 s, the longest
  stalled first. A stranger's reply gives way to a boat's or a gauge's even if it's being read, and never
  the other way around. If that wouldn't make room, nobody is reset, and the new query gets `ERR busy`.
- The server allows 4,096 connections for each GB of its memory.
- The 1.5 GB is for the worst load ([worst.stet](slow/worst.stet)). That has a full server, the longest
  names, plan and route, 20 gauges with full quotas, an unread route, nearly every connection waiting with
  queries, and every sounding being uploaded again. It passed with 1.2 GB, and failed with 1 GB. Without
  that crowd and those uploads, 1 GB was enough for each fill that was tried, unread replies included.

## What's proved
Stet's compiler proves claims about the code, and `stet prove` checks them. The ones below hold for all
inputs and all stored data, whenever the server answers. That it does answer isn't proved: a query that
runs out of memory gets no reply. The proofs take the word of Stet's libraries for what the store, the
token check and a connection do.

**Who reports** ([talk.stet](src/talk.stet), [access.stet](src/access.stet))
- A report is stored only under the name that the connection's latest sign-in gave, which is the owner
  of its token: a boat for soundings, and a gauge for a level. So after a failed sign-in nothing is
  stored. `BOATS` isn't answered without a sign-in.

**What's stored** ([state.stet](src/state.stet), and its parts in [src/state/](src/state))
- An upload gets `OK` only once the store has confirmed it. Each line is then listed as skipped, or
  stored at no more than its depth. A line is skipped only if it's unreadable, in the future, expired
  or far from every gauge.
- An upload is refused as `full` just when the store would hold more than the limits above. That expired
  soundings are first removed to make room is only tested.
- An upload only adds soundings of its own boat, makes them shallower, or removes expired ones. Lines
  that are stored already change no unexpired sounding.
- No change, whoever makes it, deepens a stored sounding or removes one before it expires. That's
  checked on every write too.
- A level that gets `OK` is stored, and isn't removed until it's 30 days old.

**The river's level** ([levels.stet](src/levels.stet), [level_rules.stet](src/level_rules.stet),
[river.stet](src/river.stet))
- A cell follows its nearest gauge within 2.25 degrees (250 km), and uses all of that gauge's stored
  reports.
- The level at any time is a range, worked out just as "Gaps" above and NOTES.md say. Between two stored
  reports, it always includes the straight line from one to the other.
- The present level is the low end of that range now, or 0.50 m above the last report but one if
  that's less.
- The depths by which boats are compared come from the straight line, however far apart its two reports
  are. The range is only for the safeguard on shallow crossings.
- A sounding is corrected from the highest level of its ten minutes (at either end, or in a report) to
  the present level. A past sounding never gains more than the biggest rise between any two of the
  gauge's stored reports, which may both be older than it.

**Boats** ([crosscheck.stet](src/crosscheck.stet), [voting.stet](src/voting.stet))
- Every boat's counts and standing are exactly what the rules here and in NOTES.md give, for any
  number of boats.
- A boat `reads_shallow` only if, in at least 8 cells, two other boats both found over a meter more,
  wherever the river stood within its range.
- A crossing counts as shallow only if the boats that found that much more outnumber all the rest that
  vote there.

**The chart** ([chart.stet](src/chart.stet), [queries.stet](src/queries.stet))
- A cell is charted exactly when a trusted boat sounded it less than 14 days ago and its gauge has
  reported in the last 48 hours.
- Its depth is that of one corrected sounding, and never an average. No unexpired sounding there shows
  less once it's corrected, unless its boat `reads_shallow` and a `confirmed` boat has been there since.

**The route** ([route.stet](src/route.stet), [grid.stet](src/grid.stet))
- A route runs from one landing to the other, edge to edge, through charted cells alone. Its stated
  depth is exactly that of its shallowest cell, and is above zero. No other way has more water, and
  none with as much is cheaper.
- The search always ends, and refuses only if no way has any water.
- Two positions within half a cell of each other are in the same cell, or in cells that touch.

**The plan** ([plan.stet](src/plan.stet), [legs.stet](src/legs.stet), [joins.stet](src/joins.stet),
[grid.stet](src/grid.stet))
- The legs, joined or not, run from one end to the other, each from where the last one ended. None
  touches a cell that's unmeasured, too old or too shallow, even at a single point.
- A leg's depth is exactly that of the shallowest cell that it touches. The plan's shallowest and stalest
  cells are exactly those among its start and all that its legs touch.
- The way is a cheapest one through usable cells. Before joining, each leg goes as far along it as is
  allowed, and with a `shortest` of 0 those legs are the plan.
- Joining only leaves waypoints out, and never adds or moves one. That short legs do get joined, and
  no others, is only tested.
- The search always ends, and refuses only if no chain of usable cells joins the ends.
- A refusal is the first that applies of `unmeasured`, `shallow` and `stale`. `unmeasured` names the cell
  that the table above gives. The other two name a cell that's exactly as shallow or as stale as the
  best chain's worst, and that can be reached from both ends through cells that are no worse.

**The reply** ([queries.stet](src/queries.stet), [talk.stet](src/talk.stet))
- An `OK` to `ROUTE` has that route's depth, its shallowest and stalest cells, and each of its cells
  in order with its charted depth. An `OK` to `DEPTH` has the chart's depth for the cell. An `OK` to
  `PLAN` has that plan's depth, its shallowest and stalest cells, its start, and each leg in order with
  its end and its depth. Those lines are what's sent, in order.
- The room that's granted to unread replies never adds up to more than its limit
  ([unread.stet](src/unread.stet)). That each long reply asks for its room is only tested.

## What's only tested
No proof or test can show that the reports are true, or that the real river kept within a level's range.
That a gauge's reports come from the store in order is checked at each query. The rest is only tested:
- The river file, requests and an upload's lines are read correctly, and a landing is found by its name.
  Positions, lengths and ages are written correctly as text.
- A leg's heading and length are right, and so is a plan's distance. The cell in `ERR shallow` or
  `ERR stale` isn't up a dead end.
- A query is given the latest saved data. Queries, reports and the removal of old data are given the
  present time.
- Confirmed reports survive a crash, a power loss or a failing disk, and uploads made at the same time all
  count.
- A gap counts each crossing as the line's own reports would, or leaves a shallow one uncounted. A rise
  within a sounding's ten minutes isn't counted twice.
- A right token is accepted, and a level that jumps is refused. Expired data is removed, and fills no quota.
- The report that begins a long gap is kept past 30 days while a sounding may need it.
- A sounding is set aside whenever the rule allows. That no other is set aside is proved.
- Queries take turns and wait, and unread replies give way, as "Limits" says.
- The replies to `LANDINGS`, `GAUGES` and `BOATS` and the `ERR` lines are right, and a connection is closed
  when it should be.
- The server exits with 0, 2 and 3 as its table says. The other codes have no test.
- A stranger's replies give away no token and no boat's name, and a token that a client sends isn't logged.
- A query doesn't crash while it draws the chart, looks at the cells that a leg touches, does arithmetic on
  positions and costs, or writes its reply. The rest of each search is proved not to.
- A full server answers in the memory that "Settings" asks for. The times in "Limits" are only measured.

The tests also compare the replies with a plain version's, for drawn fleets with faulty sounders
([fleet.tests](src/fleet.tests)), and the plans for drawn patches of river
([plan.tests](src/plan.tests)). All of their data is made up.

## Working on it
A change has to pass `stet prove --thorough`, and then `stet test --thorough --scripts`.

In src/, `talk` handles a connection, with `protocol` and `access`. `turns` decides whose query runs next,
and `unread` sends the replies. `state` stores reports as they came, and has a part each for uploads,
gauges' reports, expiry and a query's evidence. `sweep` has it remove old rows every ten minutes.

`queries` answers from that evidence. `levels` and `crosscheck` feed `chart`, and `route` searches it.
`plan` searches its usable part, `legs` straightens that way, and `joins` joins the short legs.
`level_rules` and `voting` have the rules that `levels` and `crosscheck` are proved to follow, and
src/proofs/ has the lemmas.

Each module's tests are beside it. Those in src/scenes/ run the whole server on a simulated machine, with
a file for each subject, and [scene.tests](src/scenes/scene.tests) sets the scene for them all. The scripts
in test/ put the built server under load, by way of [harness.stet](test/harness.stet).

slow/worst.stet takes several minutes, so those commands don't run it. Run it after any change that could
take memory:

    stet build && stet build slow/worst.stet -o tmp/worst
    (top=$PWD; cd "$(mktemp -d)" && PROGRAM=$top/tmp/main PORT=9100 "$top/tmp/worst")
