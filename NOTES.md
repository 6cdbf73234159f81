# Notes

## Rules that must always hold
1. A pump stands only at a coupling, on ground where we said that a pump can stand.
2. A plan never needs more hoses or pumps than we own, and its hoses reach the nozzle.
3. While the water flows, no part of any hose is over its rating.
4. No crest and no pump's intake is below its minimum pressure at the flow where the line really
   balances, whatever the shape of a pump's curve.
5. The flow on the card is the one at which the pumps, as they're set, balance the climb, the
   friction, the nozzle and its valve, and the gauge readings are the pressures at that flow.
6. Without `--flow`, we get the best line that keeps these rules whenever it delivers at least
   1 L/min, and never a card for less.
7. With `--flow`, at the card's settings the nozzle gets the flow that we asked for, no pump is asked
   for more than its curve gives, and no rating or minimum is broken. This is about the settings
   before they're rounded to the nearest kPa for the card.
8. If any safe line can deliver that flow, we get a card, and no safe line does it with fewer pumps.
9. `--gauge` never changes the line or the flow, and never lowers a setting.
10. The card's readings are the pressures at the settings that it gives.
11. No card lays a hose while one with the same length, bore and friction factor, and a higher rating,
    stays spare.
12. Without `--flow`, NO PLAN names the greatest whole flow that gets a card, whenever there's one.
13. A quicker answer is never a worse line.

## Other rules
- The start of the first hose counts as a coupling. A coupling takes one pump at most, and none
  stands at the nozzle.
- The line ends with the first hose that reaches the nozzle. Its slack lies at the nozzle's height,
  and its friction counts. The foot of the card measures along the hose, so it may name a distance
  in that slack, past the end of the route.
- Hose isn't snaked to bring a coupling onto a spot, and no spare hose is added at the nozzle.
- Any hose joins any other hose or pump. Adaptors aren't counted.
- The ground and a pump's curve run straight between their points. A placement that would run a
  pump past the last point of its curve is rejected.
- Without `--flow`, pumps run on their curves as given, and aren't throttled back.
- A line needs no pump at the source if the water is high enough above the ground there to give the
  hose its minimum pressure.
- A plan's flow is rounded down to 0.01 L/min. The hose's minimum and each intake's have to hold both
  there and at 0.01 L/min more, which rejects a few lines that are only just inside a limit. Hints
  are judged in the same way. Ratings, the end of a curve and the card's flow, readings and closest
  limit are all at the plan's flow.
- A pressure that's exactly at a limit is allowed.
- A nozzle gets a warning if it's below its rated pressure, or more than a quarter above it, in whole
  kPa as the card shows it. Neither changes the line that's chosen, or the exit code.
- If shutting the nozzle would put a hose over its rating, the card warns of it and names the hose
  that is most at risk. That rejects no plan.
- The search has no time limit, and prints nothing for a route until it's done.
- Any gain in flow wins, even if it takes another pump. Between sets of gear that tie to 0.01 L/min
  and keep rule 11, the choice is arbitrary, but the same on every run.
- The chosen gear is laid in the safe order with the fewest changes of hose. Among those, it's the
  one that comes least within 200 kPa of its limits.
- The bottleneck is whichever takes the most pressure: the climb, the friction in one kind of hose,
  or the nozzle. The nozzle counts only if it has its rated pressure.
- The card's closest limit leaves out the lift at the source.
- The card rounds the flow down to 0.1 L/min, pressures to the nearest kPa and heights to the nearest
  0.1 m. Limits are judged before that, so a figure that's just past one may print as equal to it.
- A hint for a route with no plan gives the change that delivers the most, and not the smallest.
  It's left out if that change would deliver less than 1 L/min.
- A route whose best safe line delivers less than 1 L/min is told so, and gets the usual hints. If
  the trickle isn't safe either, the reason is the one for a route with no safe line.
- Two hoses, or two pumps, are refused if their names differ only in case, in spaces at either end, in
  the kind or number of spaces between words, in invisible characters or in how an accent was typed.
  Letters that only look alike, such as a Latin and a Cyrillic A, still make different names.
- A name with nothing visible in it is refused.
- Numbers outside these ranges are refused: routes to 100 km, heights within 10 km of 0, up to 1,000
  of each item, hoses of 1 to 1,000 m and 12 to 300 mm, friction factors of 0.001 to 0.02, lifts to
  10 m, curves to 20,000 L/min, and nozzles of 1 to 2,000 L/min at 100 kPa or more.
- Gear with 2⁶³ or more combinations of counts is refused as "too many kinds of gear".

## Other rules with `--flow`
These replace the rules above on rounding the flow, choosing and ordering the gear, and hints.
- The flow is `rated`, or is written in digits alone. The line runs at exactly that flow, and every
  limit is judged there, with no check at 0.01 L/min more.
- A pump adds anything from nothing up to its curve. Its setting is its outlet pressure. Until
  `--gauge` raises it, that's the lowest that lets the rest of the line keep its minimums and feed the
  nozzle. So it only helps a later pump that's flat out.
- The hose has to bring at least the nozzle's pressure for the flow. Any excess is gated off at the
  nozzle's valve, which the card mentions if it rounds to 1 kPa or more.
- A change of hose counts at a pump too. Ties that README.md's five rules leave are arbitrary, but the
  same on every run.
- The laying table shows the pressure before the valve. The heading, the bottleneck and the warnings
  about the nozzle's rating use the pressure after it. The valve is never the bottleneck.
- Of limits that tie for closest, before rounding, the card names the one nearest the source. The end
  of a hose comes before the intake that it feeds.
- With the nozzle shut, a pump adds what it was set to add, plus the rise in its curve back to
  0 L/min. That only warns.
- Too little hose, the source and the high point are still the first reasons for having no plan.
  Otherwise we're told the greatest whole flow below ours that would get a card, if there is one.
  Less flow isn't always safer, so some flows under that one may get none.

## Other rules with `--gauge`
- N is written in digits alone, as the flow is.
- The line is chosen by its lowest settings, so its peak may not be the lowest once they're raised.
- Settings are raised from the source on, each from its value before rounding. One that's exactly on a
  mark stays. A pump whose intake has risen adds that much less.
- A pump keeps its lowest setting if its mark is more than its curve can add to its new intake, or
  would put any hose before the next pump over its rating. No earlier pump goes past its own mark to
  help. A shut nozzle still only warns.
- "Between marks" goes by the printed figure. So a kept setting of 549.7 or 550.2 reads as a plain
  550 with marks every 50, and gets no warning about its next mark.
- The warnings about marks come after the others, in order from the source. Each is for that one pump
  going up to its mark, with the others as they're set.
