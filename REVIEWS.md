# Reviews

## 2027-01-07, of ebb22dd
One bug, which is about time. I saw no wrong card and no panic.

### Bug: `--flow` can take minutes on a brigade's ordinary gear
**Input.** 100 hoses of three kinds and four pumps, on a route that falls steadily for 2.35 km.

gear.json:

    {"min_hose_kpa": 50,
     "hoses": [
      {"name": "38 mm short", "count": 30, "length_m": 15, "diameter_mm": 38, "rating_kpa": 1400},
      {"name": "65 mm", "count": 30, "length_m": 30, "diameter_mm": 65, "rating_kpa": 1400},
      {"name": "25 mm", "count": 40, "length_m": 30, "diameter_mm": 25, "rating_kpa": 1400}],
     "pumps": [
      {"name": "Twin", "count": 1, "min_intake_kpa": 100, "max_lift_m": 6, "curve": [{"lpm": 0, "kpa": 880},
       {"lpm": 150, "kpa": 700}, {"lpm": 300, "kpa": 400}, {"lpm": 400, "kpa": 100}]},
      {"name": "Triple", "count": 3, "min_intake_kpa": 100, "max_lift_m": 6,
       "curve": [{"lpm": 0, "kpa": 1200}, {"lpm": 300, "kpa": 150}]}]}

route.json:

    {"name": "Downhill", "water_level_m": -2, "nozzle": {"lpm": 475, "kpa": 700},
     "profile": [{"at_m": 0, "height_m": 0}, {"at_m": 783, "height_m": -87},
      {"at_m": 1567, "height_m": -142}, {"at_m": 2351, "height_m": -226}],
     "pump_spots": [{"name": "track", "from_m": 0, "to_m": 2351}]}

Run `hose-relay --flow 100 gear.json route.json`.

**The right answer** is a card within seconds. With the same files, `--flow 70` gives a card in
0.3 s, and `--flow 120` says in 2 s that the most is 104 L/min. README.md puts slowness down to the
number of kinds, and its worst time for four kinds is 35 s. This gear has three, as the example does.

**What it did.** It printed nothing for 5 min 53 s, used about 500 MB or more, and then gave a card
with four pumps. `--flow 80` and `--flow 90` were stopped at 25 s.

**A second input, with no plan.** `min_hose_kpa` is 50, and:
- The hoses, as count × length, bore and rating, are 40 × 30 m, 65 mm, 1,000 kPa; 10 × 30 m, 25 mm,
  1,400; 30 × 30 m, 65 mm, 1,400; and 40 × 15 m, 38 mm, 1,400.
- The pumps are two Triples as above, and two like them with a curve from 400 kPa at 0 to 100 kPa at
  600 L/min.
- The ground runs straight from 0 to −103 m over 2,953 m, with the water at −2 m. The spots are 0–10,
  403–551, 35–223, 2,604–2,631 and 331–475 m. The nozzle passes 230 L/min at 700 kPa.

`--flow rated` took 7 min 20 s and at least 900 MB to say "The most below that is 132 L/min". Without
`--flow`, the card for 132.2 L/min takes 0.1 s.

**How often.** Of 2,500 drawn jobs with two to four kinds of hose, eight took over 10 s, all with
`--flow`. Three of those took over a minute. The times were taken with other jobs running.

### For the owner to decide
README.md or NOTES.md names each of these, so they aren't bugs, but they could hurt a crew. The
examples use the example's Twin impeller and, unless they say otherwise, 30 m lengths of 38 mm hose
on level ground, with the water at ground level and one spot, at the source.

1. **`--flow` may choose a line that bursts when the nozzle is shut, over one that doesn't.** Take
   90 m, a nozzle of 200 L/min at 450 kPa, and both 65 mm hose rated 700 and 50 mm rated 1,400.
   `--flow rated` lays the 65 mm, and warns of 744 kPa. The 50 mm does the job with the same one pump
   and no warning, but the card doesn't say so. Should a line that can be shut come first?
2. **`--gauge` can turn a line that can be shut into one that can't.** Take 60 m of hose rated 700, and
   a nozzle of 100 L/min at 470 kPa. `--flow rated` sets 504 kPa, with no warning. With `--gauge 100`
   it sets 600, and warns of 720 kPa. Should that pump stay between marks?
3. **"Between marks" doesn't say that the next mark is over the hose's rating.** With that hose rated
   499 and the nozzle at 460 kPa, `--gauge 50` prints "494 kPa, between marks. It adds 494 of a
   possible 760". The ticket says that a crew takes the nearest mark. This is NOTES.md's open question.
4. **NO PLAN doesn't say when throttling, or more flow, would give a plan.** With that hose rated 700
   and the nozzle at 460 kPa, a run without `--flow` only suggests stronger hose, though
   `--flow rated` has a card with no warning. And with the example's gear on a fall of 150 m over
   900 m (water at −2 m, nozzle 230 L/min at 700 kPa), `--flow 20` says only "No safe line delivers
   20 L/min", though `--flow 100` has a card.
5. **A spot that's shorter than a hose may go unused.** On a climb of 100 m over 600 m, with that
   water and nozzle, hose rated 1,400 and two pumps, a second spot at 185–205 m gives NO PLAN, as no
   coupling falls on it. At 180–205 m it gives 103.8 L/min. A crew would snake the hose. The hint
   does name 180 m.

### What I tried
- About 5,900 small drawn jobs against a separate model that lists every line, each flat out, with
  `--flow` and with `--gauge`. The flows, the choice of line, the settings, the readings, the gating,
  the warning for a shut nozzle and the exit codes agreed, and "the most below that" was safe where
  1 L/min more wasn't. The one difference was my model's rounding, at a setting exactly on a mark.
- 6,000 jobs with values at the ends of their ranges. None panicked. I stopped 44 at 3 s, each with
  1,000 of some item. 5,000 hoses over 100 km took under 1 s. 1,000 hoses and 20 pumps over 100 km,
  surveyed at every metre, took 1 s flat out and 18 s with `--flow` and `--gauge`.
- 3,500 jobs of a brigade's size, for time, which found the bug.
- Files that were cut short, doubled, swapped or piped in, or had a BOM, CRLF, a repeated key, bad
  UTF-8, odd numbers, or wide or control characters in a name. The same route twice, the edges of
  both options, and a full or closed output. All were handled well.

## 2027-01-07, a second review, of 86019cf
One more bug, again about time. I saw no wrong card and no panic. The code is the same as in the
review above, so its bug and its questions are still open.

### Bug: planning flat out can take minutes too
The review above only saw this with `--flow`.

**Input.** 124 hoses of four kinds and seven pumps, on a route that falls gently for 2.2 km.

gear.json:

    {"min_hose_kpa": 50,
     "hoses": [
      {"name": "50 mm", "count": 36, "length_m": 15, "diameter_mm": 50, "rating_kpa": 700},
      {"name": "38 mm short", "count": 22, "length_m": 10, "diameter_mm": 38, "rating_kpa": 1400},
      {"name": "38 mm", "count": 30, "length_m": 30, "diameter_mm": 38, "rating_kpa": 1400},
      {"name": "25 mm", "count": 36, "length_m": 30, "diameter_mm": 25, "rating_kpa": 1000}],
     "pumps": [
      {"name": "Portable", "count": 2, "min_intake_kpa": 150, "max_lift_m": 6,
       "curve": [{"lpm": 0, "kpa": 750}, {"lpm": 100, "kpa": 650}, {"lpm": 200, "kpa": 480}]},
      {"name": "Volume", "count": 1, "min_intake_kpa": 50, "max_lift_m": 6,
       "curve": [{"lpm": 0, "kpa": 400}, {"lpm": 600, "kpa": 300}, {"lpm": 1100, "kpa": 50}]},
      {"name": "Tanker", "count": 4, "min_intake_kpa": 100, "max_lift_m": 6,
       "curve": [{"lpm": 0, "kpa": 1100}, {"lpm": 500, "kpa": 1000}, {"lpm": 900, "kpa": 700}]}]}

route.json:

    {"name": "Downhill", "water_level_m": -1, "nozzle": {"lpm": 115, "kpa": 700},
     "profile": [{"at_m": 0, "height_m": 0}, {"at_m": 1172, "height_m": -26.3},
      {"at_m": 1931, "height_m": -81.5}, {"at_m": 2186, "height_m": -105.2}],
     "pump_spots": [{"name": "track", "from_m": 0, "to_m": 2186}]}

Run `hose-relay gear.json route.json`.

**The right answer** is a card within seconds. With the 25 mm hose rated 1,400 and nothing else
changed, a card for 135.7 L/min takes 0.1 s. README.md does say that a rating can slow the search, but
its slowest time for four kinds, with 100 hoses and eight pumps, is 5 s.

**What it did.** It printed nothing for 75 s, used 640 MB, and then gave a card for 135.6 L/min.

**A second input, with no plan.** `min_hose_kpa` is 50, and:
- The hoses, as count × length, bore and rating, are 32 × 10 m, 38 mm, 700 kPa; 49 × 30 m, 50 mm, 700;
  50 × 30 m, 65 mm, 2,100; and 37 × 10 m, 65 mm, 2,100.
- The pumps are four Tankers as above, but with an intake of 150 kPa, and four with an intake of 50, a
  lift of 6 m and a curve of 2,600 kPa at 0 L/min, 1,700 at 145, 1,030 at 245 and 0 at 370.
- The ground is 0 at 0 m, 340.3 at 2,096, 387.1 at 2,508, 405 at 2,736, 473.3 at 3,331 and 471.3 at
  3,347, with the water at −4 m. The spots are 0–10, 2,090–2,390, 77–377, 423–723, 858–1,158 and
  2,552–2,652 m. The nozzle passes 60 L/min at 500 kPa.

It took 2 min 30 s to print NO PLAN and one hint.

**How often.** Of 6,000 drawn jobs with two to four kinds of hose, 46 took over 8 s. Eight of those
took over a minute, all with four kinds and 124 to 228 hoses, and one used 1.7 GB. The times were
taken with other jobs running.

### For the owner to decide
README.md or NOTES.md names each of these, so they aren't bugs, but they could hurt a crew. They're
numbered on from the review above. Items 6 to 9 use the example's Twin impeller, 30 m lengths,
`min_hose_kpa` of 50 and water at ground level. Unless they say otherwise, there's one pump, one spot
at the source, and a nozzle of 230 L/min at 700 kPa.

6. **The order of the gear file can decide whether the line bursts when it's shut.** Take 150 m of
   level ground, and two kinds of 38 mm hose, ten of each: "old", rated 700, and "new", rated 1,400.
   With the old listed first, the card lays the old and warns of 880 kPa, while all of the new stays
   on the truck. With the new first, it lays the new, for the same 173.3 L/min and no such warning.
   `--flow 170` does the same. Unlike in item 1, the stronger hose costs nothing. Should a tie go to it?
7. **The bottleneck can be the hose that keeps the line safe.** Take a crest of 50 m at 300 m, and the
   nozzle at −20 m at 600 m, with thirty 65 mm hoses and ten 25 mm, all rated 1,400. The card lays
   nineteen of 65 mm and one of 25 mm, shows eleven of 65 mm spare, and says "Bottleneck: friction in
   25 mm". A crew would swap that length. But it's there to hold the flow back: without it the crest
   has about 13 kPa, and needs 50. Should the card say so?
8. **A flat-out card doesn't say when `--flow` would deliver more.** The card in item 7 gives
   170.8 L/min, and `--flow 205` has a card from the same gear, with the nozzle gated back. Of 1,110
   drawn cards, 54 could have had over a quarter more, and one went from 30.1 to 98 L/min. SPEC.md asks
   for "the most water". Item 4 is the same gap for NO PLAN.
9. **The hint about ratings can ask for far more than it takes to get a plan.** Take 300 m of level
   ground where a pump can stand anywhere, four pumps, ten 38 mm hoses rated 750, and a nozzle of
   100 L/min at 700 kPa. The only hint is "If the hose were rated for 2,154 kPa". A rating of 768 gives
   93.8 L/min from one pump. Should the hint name the least that would do?
10. **A few repaired hoses make `--flow` take minutes on the example.** In examples/gear.json, replace
    eight of the thirty 38 mm hoses with one each of 29, 28 and so on down to 22 m. `--flow 120` on
    examples/ridge.json goes from 0.01 s to over 2 min, though flat out takes 0.5 s. README.md says to
    list alike hoses as one kind, but these differ in length, which moves the couplings. Listing eight
    alike hoses one by one took nearly 2 min too, and listing all thirty was stopped at 200 s and 1.4 GB
    even flat out. The program gives no warning first.

### What I tried
- The 6,000 jobs above, flat out, with up to about 230 hoses and 12 pumps, mixed lengths and gravity
  feeds. I read 4,726 cards back against a separate model, for the flow, the readings, the limits, the
  spots, the closest limit and the warning for a shut nozzle. Four had a figure over 1.5 kPa out, each
  with a kilometre or more of 25 mm hose, where README.md allows for the rounded flow.
- Doing as 792 of their "If ..." hints said. Each delivered the flow that it named.
- 6,000 jobs of 20 to 45 hoses with `--flow`, many with kinds that tie. Reversing the lists and adding
  1,000 m to every height never changed the exit code, nor the line's pumps, pressure in hand, changes
  or peak. Their 3,876 cards with `--gauge` read back correctly at the printed settings. Five jobs were
  left out for taking over 4 s, and the slowest of those took 17 s.
- The example with up to 14 models of pump (28 s flat out), and with 20 kinds that have a count of 0.
- Links, a loop of links, a folder, an empty file, UTF-16, JSON nested a million deep, odd file names,
  a card piped back in, a bad route after a good one, 2,000 routes at once, repeated options, and gear
  with no hoses, no pumps or 64 kinds. All were handled well.
