# Hose Relay Planner

This command helps a rural fire brigade plan, before the season, how to get water from a dam or a
creek to a distant nozzle. You give it your hoses and pumps, and the lie of the ground. It chooses
which gear to use and where each pump stands, to deliver the most water with the pumps flat out. Then
it prints a laying card with the gauge readings and the bottleneck.

## Planning a route
From the top of this project, build the program, and run it on a gear file and a route file. To plan
a route of your own, copy these two examples and change them, as [The files](#the-files) explains.

    stet build -o tmp/hose-relay
    tmp/hose-relay examples/gear.json examples/ridge.json

```text
LAYING CARD: Top dam to Kelly's shed
Delivers 167.2 L/min at 370 kPa.
The nozzle is 1,120 m away, and 70.5 m above the water.

Gear             Use  Spare
Twin impeller      2      0
Single impeller    2      0
65 mm             12      0
38 mm             25      5
38 mm short        1      1

 At m  Height  What                            In kPa  Out kPa  Then lay
    0   212.0  Twin impeller at dam wall          -15      651  12 × 65 mm
  360   225.2  Twin impeller at creek flat        482    1,147  7 × 38 mm
  570   268.8  Single impeller at stockyards      387      880  5 × 38 mm
  720   299.9  Single impeller at ridge track     336      829  13 × 38 mm
1,110   281.6  Change hose                                 388  1 × 38 mm short
1,120   281.0  Nozzle                             370
The last hose has 5 m of slack.

The pumps add              2,317  kPa, which goes to:
  the climb                  691
  friction in 65 mm           39
  friction in 38 mm        1,192
  friction in 38 mm short     24
  the nozzle                 370

Bottleneck: friction in 38 mm, which takes 1,192 kPa.
Closest limit: the intake at 720 m has 336 kPa, and needs 100.
WARNING: The nozzle is below its rated 700 kPa, so the jet will be weak.
WARNING: Shutting the nozzle can burst the line.
  With it shut, 38 mm short at 1,120 m has 2,269 kPa, and is rated for 1,400.
```

A card warns of a nozzle that's below its rated pressure or more than a quarter above it, and of a
line that can burst when the nozzle is shut. A warning changes neither the line nor the exit code.

No card lays a hose while one with the same length, bore and friction factor, and a higher rating,
stays spare. If the strong ones run short, it uses them all. That costs no flow and no pump.

Name several route files to get a card for each. Each is planned with all of the gear. A route that
has no safe plan gets the reason instead, or a hint such as where pumps could stand to make one. A
line that delivers less than 1 L/min is no plan. If throttling the pumps would give one, the last
line names the greatest whole flow that gets a card, for the option in the next section:

```text
NO PLAN: Flat
Every placement breaks a limit on pressure, or on a pump's flow.
If the hose were rated for 734 kPa, it would deliver 121.8 L/min.
With --flow 119, the same gear has a plan.
```

It exits with 0 if every route has a plan, 1 if one hasn't, 2 for a bad file or command line, and 3
if it couldn't write its output.

## What a crew should know before it uses a card
- **`--flow` can sometimes deliver more than a flat-out card does.** Throttling a pump or gating the
  nozzle can make a better line safe. If you need all the water that you can get, run the route with
  `--flow 2000` too. If that's out of reach, the answer names the most that you can ask for.
- **It isn't always safe to swap the bottleneck for a wide spare.** A narrow hose that's named as the
  bottleneck may be there to hold the flow back, and so keep the hose full at a crest. The card doesn't
  say when that's so. Lay the line as it's printed.
- **The choice of line ignores a shut nozzle.** The card may give a line that bursts when the nozzle is
  shut, even if your gear could make one that doesn't. `--gauge` raises the settings, so it can also
  turn a line that may be shut into one that may not. Read the warnings on the very card that you use.

## Planning for a working flow
With no options, every pump runs flat out. To deliver just the flow that a crew wants, from the fewest
pumps, add `--flow N` for a whole number of L/min from 1 to 2,000. `--flow rated` takes each route's
N from its nozzle.

    tmp/hose-relay --flow 120 examples/gear.json examples/ridge.json

The card then says how to set each pump's outlet, and how far to gate back the nozzle's valve if the
hose brings more than the nozzle takes:

```text
Set the pump at 0 m to 567 kPa. It adds 582 of a possible 736.
Set the pump at 375 m to 613 kPa. It adds 513 of a possible 736.
Set the pump at 555 m to 583 kPa. It adds 483 of a possible 523.
Gate the nozzle back by 50 kPa.
```

Each setting is the lowest that will do, so it usually leaves a crest, an intake or the nozzle with
nothing to spare. It's printed to the nearest kPa, which can be half a kPa too low.

Of the safe lines, it chooses by these, in order:
1. the fewest pumps
2. the most in hand: what its pumps could add at that flow, less its friction
3. no hose laid while a stronger one like it stays spare
4. the fewest changes of hose
5. the lowest peak setting

A route that can't have the flow is told the most that it can have below it, in place of the hints:

```text
NO PLAN: Top dam to Kelly's shed
No safe line delivers 230 L/min.
The most below that is 167 L/min.
```

### Settings on a gauge's marks
If your gauges are marked every N kPa, add `--gauge N` too, for a whole number from 1 to 100. It
needs `--flow`.

    tmp/hose-relay --flow 160 --gauge 50 examples/gear.json examples/ridge.json

The line and the flow are the same as without it. Working from the source, each pump's setting is
raised to the next mark, and any extra pressure is gated off at the nozzle. The rest of the card is
worked out at those settings.

```text
Set the pump at 0 m to 450 kPa. It adds 465 of a possible 498.
Set the pump at 375 m to 728 kPa, between marks. It adds 495 of a possible 498.
Set the pump at 555 m to 750 kPa. It adds 650 of a possible 680.
Set the pump at 735 m to 700 kPa. It adds 578 of a possible 680.
Gate the nozzle back by 10 kPa.
```

A pump keeps its lowest setting if it can't reach its mark, or if the mark would put a hose over its
rating. If the next mark above a setting that's "between marks" is too much for any hose before the
next pump, the card ends with a warning, whether or not the pump could reach that mark:

```text
WARNING: Don't raise the pump at 0 m to 500 kPa. That would put a hose over its rating.
```

## The files
Both are JSON, and examples/ has one of each to copy. Every field is needed but `friction_factor`,
and a misspelled one is refused. Numbers are whole, apart from that and heights, which may go down
to the millimetre. Pressures are gauge pressures, up to 5,000 kPa.

| In the gear file | Meaning |
|-|-|
| `min_hose_kpa` | The least pressure allowed anywhere in a hose, as at a crest |
| `hoses` | For each kind: its `name`, `count`, `length_m`, `diameter_mm` and `rating_kpa` |
| a hose's `friction_factor` | The f in the fire service's formula: loss in bar = 9000 f L Q² / d⁵, in metres, L/min and millimetres. It's 0.005 if left out, and is a quarter of the Darcy factor |
| `pumps` | For each model: its `name`, `count` and the three below |
| a pump's `curve` | The `kpa` that it adds at each `lpm`, starting from 0 L/min. The pressure mustn't rise with the flow |
| a pump's `min_intake_kpa` | The least pressure at its intake when a hose feeds it |
| a pump's `max_lift_m` | How far it can stand above the water at the source |

| In a route file | Meaning |
|-|-|
| `name` | The card's title |
| `water_level_m` | The height of the water's surface. Use the level that you expect late in summer |
| `profile` | The ground's `height_m` at each `at_m`, from 0 at the source to the nozzle. Measure distance along the ground, and include every crest and gully |
| `pump_spots` | The stretches where a pump can stand, each with a `name`, `from_m` and `to_m`. One has to include 0 m, unless the line is fed by gravity |
| `nozzle` | The `lpm` that it passes at its rated `kpa` |

The readings are only as good as these figures, so check a card against real gauges at a drill.
Without `--flow`, they're taken at the plan's flow, which is rounded down to 0.01 L/min. The real
ones are usually a fraction of a kPa lower. It can be tens of kPa where a pump's curve has a cliff,
or where a few litres a minute go through kilometres of very narrow hose. The minimums allow for
that.

## How long it takes
The search is exact and has no time limit. Most jobs take a fraction of a second, but its time grows
quickly with the number of *kinds* of gear, and when a route takes nearly all of the hose. These are
the slowest times on random hilly routes, with or without a plan. They vary by half from run to run.

| Gear | Routes | Flat out | With `--flow` |
|-|-|-|-|
| The example's: 44 hoses of three kinds, 4 pumps | 60 of up to 1.25 km | 0.03 s | 0.06 s |
| 100 hoses of four kinds, 8 pumps of three models | 60 of up to 2.9 km | 0.4 s | 3 s |
| 110 hoses of five kinds, and those pumps | 60 of up to 2.9 km | 14 s, and 2 took over 2 s | 12 s, and 10 took over 2 s |
| Random gear too: up to 200 hoses of three or four kinds, often weak or narrow, and up to 12 pumps | 400 that take 50 to 99 % of the hose | 6 took over 10 s, and one was stopped at 60 s | 9 took over 10 s, and four were stopped at 60 s |

A job that runs for a minute can take a few gigabytes. Flat out, NO PLAN includes a search for the
greatest working flow, which is most of the time in the slowest of those jobs.

In these tight jobs, the route takes nearly all of the hose. The scripts test/tight_flows.sh and
test/tight_flat_out.sh have their gear and their routes.

| Job | Answer | Time |
|-|-|-|
| 100 hoses of three kinds down 2.35 km, `--flow 100` | A card with four pumps | 0.1 s |
| 120 hoses of four kinds down 2.95 km, `--flow rated` | The most is 132 L/min | 0.3 s |
| 124 hoses of four kinds down 2.2 km, flat out | A card for 135.6 L/min | 1 s |
| 168 hoses of four kinds up 3.35 km, flat out | NO PLAN, two hints and `--flow 98` | 3 s |

Each mended hose of an odd length is a kind of its own. This is the example, with some of its 38 mm
hoses cut down to 29 m, 28 m and so on:

| Mended hoses | Flat out | With `--flow 120` |
|-|-|-|
| Four | 0.1 s | 1 s |
| Eight | 0.5 s | 15 to 20 s |

More kinds can take far longer. So list hoses or pumps that are alike as one kind with a count, and
not one by one.

## What's proved, and what's tested
A rule that's *proved* has been checked by the compiler for any gear and any route. One that's *tested*
has held on all of the jobs that were tried.

- **It's proved that every plan is safe while the water flows.** Its pumps stand where you said that
  they can, it uses only gear that you own, no hose is over its rating, and no crest or intake is below
  its minimum.
- **It's proved that the search misses no safe line.** With the pumps flat out, none delivers more than
  the plan. With `--flow`, none delivers that flow with fewer pumps. You only get NO PLAN if none
  delivers the flow that you asked for or, flat out, 1 L/min. That leaves out any line whose hose is
  snaked to bring a coupling onto a spot.
- **Reading your files and printing the card are only tested.** That includes the card's rounding, its
  bottleneck and its warnings, and the reasons and hints under NO PLAN. So are the fewest changes of
  hose, the lowest settings and the time that a search takes.
- **Nothing has been compared with real gauges,** so check each card at a drill. A safe line can still
  burst from a surge, or when the nozzle is shut.

The rest of this page gives the details.

### What "safe" means
- A safe line has pumps only at couplings on permitted ground, and none past the end of its curve.
- It uses no more hoses or pumps than the brigade owns, and ends with the first hose that reaches the
  nozzle.
- While the water flows, it keeps every metre of hose between the minimum pressure and its rating, and
  every pump's intake at or above its minimum.

Without `--flow`, every pump runs flat out. The flow is the one at which they balance the climb, the
friction and the nozzle, rounded down to 0.01 L/min. The minimums have to hold at 0.01 L/min more,
too.

With `--flow`, the flow is the one that you asked for. Each pump adds anything from nothing up to its
curve, and the hose has to bring at least the pressure that the nozzle takes.

A safe line can still burst when the nozzle is shut. The card warns of that, and the warning is only
tested.

### What's proved
**Proved of every plan,** for any gear and any route:
- The search only proposes a line, and a separate check has to accept it on every run. That check
  accepts every safe line, and no other.
- The plan's pressures are the ones that follow from its flow and its settings.

**Proved without `--flow`:**
- A card is only written for a safe line that delivers at least 1 L/min, and no safe line delivers
  more.
- The card lays no hose while a stronger one that's otherwise the same stays spare.
- NO PLAN is only written if no safe line delivers 1 L/min. No hint names a flow of less.
- The flow that's found for its last line is the greatest from 1 to 2,000 that has a safe line with
  `--flow`, and none is found only if there's none. Printing that line is only tested.
- No crest and no intake is below its minimum at the unrounded flow where the line really balances,
  whatever the shape of a pump's curve.

**Proved with `--flow`,** with or without `--gauge`:
- A card is only written for a safe line at the flow that you asked for.
- No safe line delivers that with fewer pumps, however they're set, and none with as few has more in
  hand. The fewest changes of hose, the lowest peak and the lowest settings are only tested.
- NO PLAN is only written if no safe line delivers that flow.
- The search for "the most below that" finds the greatest whole flow in its range that has a safe
  line, and finds none only if there's none. Giving it the range and printing its answer are only
  tested.

**Proved of `--gauge`:**
- Raising the settings keeps the line and the flow, lowers no setting, and leaves the line safe. It
  may make the line one that bursts when the nozzle is shut.
- A pump goes to its next mark if it can reach it from its new intake, the hoses up to the next pump
  can stand it, and the next pump's intake wouldn't rise past that pump's own lowest setting.
  Otherwise it keeps its setting.
- The plan that goes to the card has the raised settings.

**Also proved:**
- The ground passes through every survey point, and is within a millimetre of the straight line
  between them. A pump's boost follows its curve in the same way, to a millipascal.
- More flow never means less friction, less nozzle pressure or more boost, so a line balances at one
  flow only.
- The search for a plan only refuses gear as "too many kinds" if it has 2⁶³ or more combinations of
  counts.

### What's checked on every run
Putting the gear in a tidier order keeps the same hoses and pumps, and the
same flow. If it didn't, the program would stop with an error and print no card for that route. With
`--flow`, it would also stop if the line that the search proposed failed the check at its lowest
settings, or wasn't better than the one before. That's also how a card with `--flow` is kept from
laying a hose while a stronger one like it stays spare.

### Where the proofs stop
- NO PLAN doesn't mean that no crew could get water there. The proofs only cover hose that's laid
  along the route, and never snaked to bring a coupling onto a spot. A route with no plan at one
  flow may have one at a higher flow, which only a run without `--flow` might name.
- They're about the plan, and not the printed card. Reading the files, answering each route in turn,
  and all of the card's text and rounding are only tested. So is the reason under NO PLAN.
- They don't show that the program always gives an answer, without a panic and in reasonable time
  and memory. Some jobs with four kinds of hose take over a minute.
- They take the formulas for friction, climb and the nozzle as given. Rounding the friction and the
  ground can overstate a pressure by about 0.1 kPa on the longest route.

### What's only tested
Most of these tests draw their jobs at random. Some jobs are small enough to list every line, with
ordinary gear or odd gear, such as counts of 0, any shape of curve, cliffs and hoses of 1 m to 1 km.
Others have 30 to 60 hoses and up to six pumps.
- The formulas are compared with figures worked out separately, and with a second model in floating
  point. Friction is rounded down to a millipascal a metre, which is at most 0.1 kPa on any route.
  With 100 km of the widest hose and 1 m of fall, that adds 0.7 L/min.
- In that model, a plan keeps its minimums at the unrounded flow where it balances.
- The search gives an answer, which matches the list of every line or, at a brigade's size, a plain
  search with no pruning.
- Cards are read back as a crew would. Their rows and counts have to give the line that was checked,
  and their readings, bottleneck, closest limit and warnings have to agree with the second model.
- The order has the fewest changes and then the least strain, of every safe order on small jobs, and
  of nearby orders at a brigade's size.
- On small jobs, the reason for having no plan is true, a hint is given just when its change would
  deliver at least 1 L/min, and doing as an "If ..." hint says delivers what it says.
- With `--flow`, each setting is the lowest, as the second model finds it. Of the lines with the
  fewest pumps, the most in hand and the strongest hose, the plan has the fewest changes and then
  the lowest peak. That's compared with every line on small jobs, and with a search with no pruning
  at a brigade's size.
- A crew that sets its pumps to the printed figures misses no limit, nor the nozzle's pressure, by
  more than about half a kPa.
- With `--gauge`, only its curve or a rating keeps a pump of the chosen line off its mark. Cards are
  read back for "between marks", and for the readings that a crew sees at the printed settings. Those
  can be about 1 kPa out after a pump that kept its setting, since both figures are rounded.
- A pump that's between marks gets a warning just when its next mark would put a hose over its
  rating in the second model.
- The four tight jobs above, and 52 like them, are each answered in under 10 s.
- With `--flow` and the example's gear, each of 180 plans is answered in under 2 s.
- The exit codes, reading the options and the files, their ranges, and refusing names that print
  alike.
- Each of 31 plain climbs with five kinds of hose is answered in under 10 s.
- One tight route with five kinds of hose is planned in under 80 MB. That needs GNU time, and is
  skipped without it.

### What isn't covered
The program leaves out pressure surges, and the losses in couplings and in the suction hose.
