# Reviews

## 2027-01-07, of ebb22dd
One bug, which is about time. I saw no wrong card and no panic.

### Bug: `--flow` can take minutes on a brigade's ordinary gear
**Input.** 100 hoses of three kinds and four pumps, on a route that falls steadily for 2.35 km.

gear.json:

    {"min_hose_kpa": 50,
     "hoses": [
      {"name": "38 mm short", "count": 30, "length_m": 15, "diameter_mm": 38, "rating_kpa": 1400},
      {"name": "65 mm", "count": 30, "length_m": 30, "diameter_mm": 65, "rating_kpa": 1400},
      {"name": "25 mm", "count": 40, "length_m": 30, "diameter_mm": 25, "rating_kpa": 1400}],
     "pumps": [
      {"name": "Twin", "count": 1, "min_intake_kpa": 100, "max_lift_m": 6, "curve": [{"lpm": 0, "kpa": 880},
       {"lpm": 150, "kpa": 700}, {"lpm": 300, "kpa": 400}, {"lpm": 400, "kpa": 100}]},
      {"name": "Triple", "count": 3, "min_intake_kpa": 100, "max_lift_m": 6,
       "curve": [{"lpm": 0, "kpa": 1200}, {"lpm": 300, "kpa": 150}]}]}

route.json:

    {"name": "Downhill", "water_level_m": -2, "nozzle": {"lpm": 475, "kpa": 700},
     "profile": [{"at_m": 0, "height_m": 0}, {"at_m": 783, "height_m": -87},
      {"at_m": 1567, "height_m": -142}, {"at_m": 2351, "height_m": -226}],
     "pump_spots": [{"name": "track", "from_m": 0, "to_m": 2351}]}

Run `hose-relay --flow 100 gear.json route.json`.

**The right answer** is a card within seconds. With the same files, `--flow 70` gives a card in
0.3 s, and `--flow 120` says in 2 s that the most is 104 L/min. README.md puts slowness down to the
number of kinds, and its worst time for four kinds is 35 s. This gear has three, as the example does.

**What it did.** It printed nothing for 5 min 53 s, used about 500 MB or more, and then gave a card
with four pumps. `--flow 80` and `--flow 90` were stopped at 25 s.

**A second input, with no plan.** `min_hose_kpa` is 50, and:
- The hoses, as count × length, bore and rating, are 40 × 30 m, 65 mm, 1,000 kPa; 10 × 30 m, 25 mm,
  1,400; 30 × 30 m, 65 mm, 1,400; and 40 × 15 m, 38 mm, 1,400.
- The pumps are two Triples as above, and two like them with a curve from 400 kPa at 0 to 100 kPa at
  600 L/min.
- The ground runs straight from 0 to −103 m over 2,953 m, with the water at −2 m. The spots are 0–10,
  403–551, 35–223, 2,604–2,631 and 331–475 m. The nozzle passes 230 L/min at 700 kPa.

`--flow rated` took 7 min 20 s and at least 900 MB to say "The most below that is 132 L/min". Without
`--flow`, the card for 132.2 L/min takes 0.1 s.

**How often.** Of 2,500 drawn jobs with two to four kinds of hose, eight took over 10 s, all with
`--flow`. Three of those took over a minute. The times were taken with other jobs running.

### For the owner to decide
README.md or NOTES.md names each of these, so they aren't bugs, but they could hurt a crew. The
examples use the example's Twin impeller and, unless they say otherwise, 30 m lengths of 38 mm hose
on level ground, with the water at ground level and one spot, at the source.

1. **`--flow` may choose a line that bursts when the nozzle is shut, over one that doesn't.** Take
   90 m, a nozzle of 200 L/min at 450 kPa, and both 65 mm hose rated 700 and 50 mm rated 1,400.
   `--flow rated` lays the 65 mm, and warns of 744 kPa. The 50 mm does the job with the same one pump
   and no warning, but the card doesn't say so. Should a line that can be shut come first?
2. **`--gauge` can turn a line that can be shut into one that can't.** Take 60 m of hose rated 700, and
   a nozzle of 100 L/min at 470 kPa. `--flow rated` sets 504 kPa, with no warning. With `--gauge 100`
   it sets 600, and warns of 720 kPa. Should that pump stay between marks?
3. **"Between marks" doesn't say that the next mark is over the hose's rating.** With that hose rated
   499 and the nozzle at 460 kPa, `--gauge 50` prints "494 kPa, between marks. It adds 494 of a
   possible 760". The ticket says that a crew takes the nearest mark. This is NOTES.md's open question.
4. **NO PLAN doesn't say when throttling, or more flow, would give a plan.** With that hose rated 700
   and the nozzle at 460 kPa, a run without `--flow` only suggests stronger hose, though
   `--flow rated` has a card with no warning. And with the example's gear on a fall of 150 m over
   900 m (water at −2 m, nozzle 230 L/min at 700 kPa), `--flow 20` says only "No safe line delivers
   20 L/min", though `--flow 100` has a card.
5. **A spot that's shorter than a hose may go unused.** On a climb of 100 m over 600 m, with that
   water and nozzle, hose rated 1,400 and two pumps, a second spot at 185–205 m gives NO PLAN, as no
   coupling falls on it. At 180–205 m it gives 103.8 L/min. A crew would snake the hose. The hint
   does name 180 m.

### What I tried
- About 5,900 small drawn jobs against a separate model that lists every line, each flat out, with
  `--flow` and with `--gauge`. The flows, the choice of line, the settings, the readings, the gating,
  the warning for a shut nozzle and the exit codes agreed, and "the most below that" was safe where
  1 L/min more wasn't. The one difference was my model's rounding, at a setting exactly on a mark.
- 6,000 jobs with values at the ends of their ranges. None panicked. I stopped 44 at 3 s, each with
  1,000 of some item. 5,000 hoses over 100 km took under 1 s. 1,000 hoses and 20 pumps over 100 km,
  surveyed at every metre, took 1 s flat out and 18 s with `--flow` and `--gauge`.
- 3,500 jobs of a brigade's size, for time, which found the bug.
- Files that were cut short, doubled, swapped or piped in, or had a BOM, CRLF, a repeated key, bad
  UTF-8, odd numbers, or wide or control characters in a name. The same route twice, the edges of
  both options, and a full or closed output. All were handled well.
