# Notes

## Rules that must always hold
With `--flow`, these are about the settings before they're rounded to the nearest kPa for the card.

1. A pump stands only at a coupling, on ground where we said that a pump can stand.
2. A plan never needs more hoses or pumps than we own, and its hoses reach the nozzle.
3. While the water flows, no part of any hose is over its rating.
4. No crest and no pump's intake is below its minimum pressure at the flow where the line really
   balances, whatever the shape of a pump's curve.
5. The flow on the card is the one at which the pumps, as the card sets them, balance the climb, the
   friction, the nozzle and its valve. Its readings are the pressures at that flow and those settings.
6. Without `--flow`, we get the best line that keeps these rules whenever it delivers at least
   1 L/min, and never a card for less.
7. With `--flow`, the nozzle gets the flow that we asked for, and no pump is asked for more than its
   curve gives.
8. If any safe line can deliver that flow, we get a card, and no safe line does it with fewer pumps.
9. `--gauge` never changes the line or the flow, and never lowers a setting.
10. No card lays a hose while one with the same length, bore and friction factor, and a higher rating,
    stays spare.
11. Without `--flow`, NO PLAN names the greatest whole flow that gets a card, whenever there's one.

## Other rules
- The start of the first hose counts as a coupling. A coupling takes one pump at most, and none
  stands at the nozzle.
- The last hose's slack lies at the nozzle's height, and its friction counts. The foot of the card
  measures along the hose, so it may name a distance in that slack, past the end of the route.
- Any hose joins any other hose or pump. Adaptors aren't counted.
- A line needs no pump at the source if the water is high enough above the ground there to give the
  hose its minimum pressure.
- A pressure that's exactly at a limit is allowed.
- The warnings about the nozzle's rating go by its pressure in whole kPa, as the card shows it.
- The warning about a shut nozzle names the hose that is most at risk.
- Nothing is printed for a route until its search is done.
- Between lines that tie by every rule, the choice is arbitrary, but the same on every run.
- The bottleneck is whichever takes the most pressure: the climb, the friction in one kind of hose,
  or the nozzle. The nozzle counts only if it has its rated pressure.
- The card's closest limit leaves out the lift at the source.
- The card rounds the flow down to 0.1 L/min, pressures to the nearest kPa and heights to the nearest
  0.1 m. Limits are judged before that, so a figure that's just past one may print as equal to it.
- Two hoses, or two pumps, are refused if their names differ only in case, in spaces at either end, in
  the kind or number of spaces between words, in invisible characters or in how an accent was typed.
  Letters that only look alike, such as a Latin and a Cyrillic A, still make different names.
- A name with nothing visible in it is refused.
- Numbers outside these ranges are refused: routes to 100 km, heights within 10 km of 0, up to 1,000
  of each item, hoses of 1 to 1,000 m and 12 to 300 mm, friction factors of 0.001 to 0.02, lifts to
  10 m, curves to 20,000 L/min, and nozzles of 1 to 2,000 L/min at 100 kPa or more.
- Gear with 2⁶³ or more combinations of counts is refused as "too many kinds of gear".

## Other rules without `--flow`
- Ratings, the end of a curve and the card's closest limit are judged only at the plan's flow, which
  is rounded down. The line behind a hint is judged just as a plan is.
- Any gain in flow wins, even if it's 0.01 L/min and takes another pump.
- The chosen gear is laid in the safe order with the fewest changes of hose. Among those, it's the
  one that comes least within 200 kPa of its limits.
- A hint for a route with no plan gives the change that delivers the most, and not the smallest.
- A route whose best safe line delivers less than 1 L/min is told so, and gets the usual hints. If
  the trickle isn't safe either, the reason is the one for a route with no safe line.

## Other rules with `--flow`
- N is written in digits alone, for `--gauge` too.
- Every limit is judged at exactly that flow, with no check at 0.01 L/min more.
- The card mentions the nozzle's valve only if its excess rounds to 1 kPa or more.
- A change of hose counts at a pump too.
- The laying table shows the pressure before the valve. The heading, the bottleneck and the warnings
  about the nozzle's rating use the pressure after it. The valve is never the bottleneck.
- Of limits that tie for closest, before rounding, the card names the one nearest the source. The end
  of a hose comes before the intake that it feeds.
- With the nozzle shut, a pump adds what it was set to add, plus the rise in its curve back to
  0 L/min.
- NO PLAN gives too little hose, the source or the high point as its reason if it can, and then names
  no lower flow.
- Less flow isn't always safer, so some flows under "the most below that" may get no card.

## Other rules with `--gauge`
- The line is chosen by its lowest settings, so its peak may not be the lowest once they're raised.
- Each setting is raised from its value before rounding, and one that's exactly on a mark stays.
- A pump whose intake has risen adds that much less, which may bring its mark within reach. But no
  earlier pump goes past its own mark to help.
- "Between marks" goes by the printed figure. So a kept setting of 549.7 or 550.2 reads as a plain
  550 with marks every 50, and gets no warning about its next mark.
- The warnings about marks are in order from the source. Each is for that one pump going up to its
  mark, with the others as they're set.
