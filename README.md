# Today's Channel Through the Sandbars

A TCP server that collects riverboats' soundings and shore gauges' levels. It corrects the soundings
to the river's present level, checks boats against each other, lets evidence expire after 14 days,
and tells a captain the way with the most water between two landings.

## Run it
Build it with `stet build`. The river file names the gauges and landings. Put each landing on the
water where boats tie up, since a route has to start and end in a cell that's been sounded.

    export BOAT_TOKENS=ana:example-token-for-ana GAUGE_TOKENS=manaus:example-token-for-manaus
    tmp/main --listen 127.0.0.1:9000 --river river.example.json --data data

Each variable is a list of `name:token`, with commas between. Use random tokens of 16 bytes or more.
They travel unencrypted, so use a tunnel on a network that you don't trust.

Then, in another bash, play a gauge, a boat and a captain. The river has dropped 30 cm since
yesterday's soundings:

    yesterday=$(date -u -d '1 day ago' +%FT%TZ) now=$(date -u +%FT%TZ)
    exec 3<> /dev/tcp/127.0.0.1/9000
    printf '%s\n' 'GAUGE example-token-for-manaus' "LEVEL $yesterday 18.40" "LEVEL $now 18.10" \
      'BOAT example-token-for-ana' 'UPLOAD 4' \
      "$yesterday -3.1428 -60.0237 6.5" "$yesterday -3.1429 -60.0233 3.2" \
      "$yesterday -3.1429 -60.0232 7.9" "$yesterday -3.1433 -60.0229 5.8" \
      'ROUTE market fuel-barge' >&3
    head -12 <&3

After five `OK 0`, it prints this, give or take ten minutes in the ages:

    OK 6
    depth 2.90
    shallowest -3.14275 -60.02325 2.90 24h00m 24h00m
    stalest -3.14275 -60.02375 6.20 24h00m 24h00m
    via -3.14275 -60.02375 6.20 24h00m 24h00m
    via -3.14275 -60.02325 2.90 24h00m 24h00m
    via -3.14325 -60.02300 5.50 24h00m 24h00m

## The protocol
A request is a line of words. The reply is `OK n` and then n lines, or `ERR word`
([refusal.stet](src/refusal.stet) explains each word). Times are RFC 3339, positions are degrees with
up to 9 decimals, and lengths are meters with up to 2.

| Request | From | The reply's lines |
|-|-|-|
| `BOAT token`, `GAUGE token` | anyone | None. It signs the connection in. |
| `LEVEL time height` | a gauge | None. The height is on the gauge's own scale, from -100 to 500. |
| `UPLOAD n`, then n ≤ 5,000 lines of `time latitude longitude depth` | a boat | `line word` for each line that was skipped, counting from 1. The rest are saved together. |
| `ROUTE landing landing` | anyone | `depth meters`, `shallowest CELL`, `stalest CELL`, and `via CELL` for each cell in order |
| `DEPTH latitude longitude` | anyone | `CELL` |
| `LANDINGS` | anyone | `name latitude longitude` |
| `GAUGES` | anyone | `name height age`, or `name silent` |
| `BOATS` | a boat or a gauge | `name standing agreeing deep shallow`, for boats whose tracks cross another's. The numbers count cells. |

`CELL` is the latitude and longitude of a cell's center, its depth now, the age of the sounding that
gives that depth, and how long ago a trusted boat last sounded it. `stalest` is the route's cell that
has gone longest without one.

A boat reports depth from the surface, and not from its keel, from 0 to 200 m. Cells are about 55 m
square, and a sounding every 25 m leaves an unbroken track.

`OK` means that a report is on disk. After `ERR down` or no reply it may not be, so send it again,
which is always safe. The server closes the connection after `down`, `unknown`, `token` and `denied`.

## How it decides
- **Level.** A cell follows its nearest gauge, which must be within 250 km. Its water counts as
  unmeasured while that gauge has been silent for over 48 hours. Boats and gauges may report in
  either order.
- **Boats.** A boat is trusted until it has crossed others in 10 cells. From then on it's `confirmed`
  and trusted while it agrees in most of them, `reads_shallow` if it's outvoted as too shallow in
  three quarters, and otherwise `doubted`. Only a trusted boat's soundings open a cell to routes.
- **Depth.** A cell is as deep as its shallowest unexpired sounding, from any boat. A sounding is set
  aside only if its boat `reads_shallow` and a trusted boat has sounded the cell since.

NOTES.md has the finer rules, and the questions that the brief left open.

## Limits
It holds 2,000,000 soundings, and 250,000 for one boat, counting one for each boat, cell and ten
minutes. Past that, an upload gets `ERR full` until some expire. `ROUTE`, `DEPTH` and `BOATS` each
work from all of them, one query at a time, and one that waits 30 s for its turn gets `ERR busy`. On a
full server a query took 0.6 to 2.5 s, or 4.6 s for a route through every cell, and memory peaked at
625 MB, so give it 1 GB.

## What's proved
These hold for every chart and every list of soundings, whenever the code returns an answer.
- A route runs from one landing to the other, edge to edge, through charted cells alone. Its stated
  depth is exactly that of its shallowest cell, and is above zero. No other way has more water, and a
  route is refused only if no way has any ([route.stet](src/route.stet)).
- A cell is charted only if a trusted boat sounded it less than 14 days ago, and always is if its
  gauge is reporting too. Its depth is that of one corrected sounding, and no unexpired sounding shows
  less, except those set aside as above ([chart.stet](src/chart.stet)).
- Two positions within half a cell of each other are in cells that are the same or touch
  ([grid.stet](src/grid.stet)).

One rule is checked on every write: a stored sounding is never deepened, or removed before it expires.

The rest is only tested. That includes the correction for the river's level, choosing a cell's gauge,
which boats are trusted, the choice among routes that are equally deep, that the search always ends
with an answer, passing stored soundings to the chart and the route to the reply, sign-in, and that
confirmed uploads survive a crash.

## The code
In src/, `talk` handles a connection, with `protocol` and `access`. `state` stores reports as they
came, and `sweep` removes old ones. `queries` answers from them: `levels` and `crosscheck` feed
`chart`, and `route` searches it.
