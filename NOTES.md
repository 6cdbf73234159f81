# Notes

## Open questions for the owner
- **Does a hose's rating also have to hold with the nozzle shut?** SPEC.md judges a placement at the
  flow where it balances, and so does the planner. But pumps in a relay add up their pressures when
  the flow stops, and almost any relay would then be over a rating. Rejecting those would leave few
  plans, so the card warns instead, and names the hose that is most at risk.
- **May a pump be throttled back?** The planner takes each curve as it's given, so a placement that
  is only safe at part throttle is rejected. To plan at part throttle, enter that curve.
- **May a crew snake a hose, to bring a coupling onto a pump spot?** The planner assumes not. Every
  hose is laid out in full, and only the last one has slack.

## Rules that must always hold
1. A pump stands only at a coupling, on ground where we said that a pump can stand.
2. A plan never needs more hoses or pumps than we own, and its hoses reach the nozzle.
3. While the water flows, no part of any hose is over its rating.
4. No crest and no pump's intake falls below its minimum pressure.
5. The flow on the card is the one at which the pumps balance the climb, the friction and the
   nozzle, and the gauge readings are the pressures at that flow.
6. No placement that keeps these rules delivers more water, and we're only told that there's no plan
   when there is none.
