// A pump that may be throttled can leave any of a span of pressures. This module follows such a
// span through one pump or one hose, at any flow in a band.

import ./band { Band, loss }
import ./gear { Gear, Hose, Pump, friction_rises }
import ./line { Leg }
import ./plan { can_lie }
import ./route { Distance, Route }
import ./stage { Stage, min_intake }
import ./units { Flow, Pressure, one_kpa }

// This is far beyond any pressure that gear or ground can make.
const endless = 1 << 60

type Bound = Int where -endless <= it <= endless

// The pressures from `low` to `high`, with both ends.
pub data Span { low: Bound, high: Bound }

pub spec fn Span.has(self, pressure: Int) -> Bool { @low <= pressure <= @high }

pub fn Span.all() -> Span { Span { low: -endless, high: endless } }

pub fn Span.covers(self, other: Span) -> Bool { @low <= other.low and other.high <= @high }

pub fn Span.overlap(self, other: Span) -> Span {
  Span { low: max(@low, other.low), high: min(@high, other.high) }
}

// If the window has none of these pressures, returns a span around them that it also misses.
pub fn Span.outside(self, window: Span) -> Span? {
  if window.low > window.high { return Span.all() }
  if @high < window.low { return Span { low: -endless, high: window.low - 1 } }
  if @low > window.high { return Span { low: window.high + 1, high: endless } }
  none
}

pub data Passage {
  entry: Span,        // what it can take at its start
  gain: Span,         // what it adds, which is negative for a loss
  ceiling: Pressure,  // the most that it may have at its end
}

pub spec fn Passage.allows(self, start: Int, end: Int) -> Bool {
  @entry.has(start) and @gain.has(end - start) and end <= @ceiling
}

pub fn Passage.of_pump(pump: Pump, band: Band, at_m: Distance, peak: Pressure) -> Passage {
  Passage {
    entry: Span { low: min_intake(pump, at_m), high: peak },
    gain: Span { low: 0, high: pump.boost(band.low) },
    ceiling: peak,
  }
}

// Each bound on the entry comes from some point on the hose, and the gains are those along all of
// it.
pub spec fn Passage.carries(
  self,
  gear: Gear,
  route: Route,
  band: Band,
  hose: Hose,
  at_m: Distance,
) -> Bool {
  opaque

  (any metres in 0..=hose.length_m {
    @entry.low == gear.min_hose_kpa * one_kpa + loss(route, hose, at_m, band.low, metres)
  })
    and (any metres in 0..=hose.length_m {
      @entry.high == hose.rating_kpa * one_kpa + loss(route, hose, at_m, band.high, metres)
    })
    and @gain.low == -loss(route, hose, at_m, band.high, hose.length_m)
    and @gain.high == -loss(route, hose, at_m, band.low, hose.length_m)
    and @ceiling == hose.rating_kpa * one_kpa
}

// The passage allows a hose that's safe at any flow in the band.
pub proof fn hose_is_allowed(
  passage: Passage,
  gear: Gear,
  route: Route,
  band: Band,
  hose: Hose,
  at_m: Distance,
  flow: Flow,
  head: Int,
) {
  require passage.carries(gear, route, band, hose, at_m) and band.low <= flow <= band.high
  require can_lie(gear, route, flow, hose, at_m, head)

  spec start = head - route.climb(at_m)
  claim passage.allows(start, start - loss(route, hose, at_m, flow, hose.length_m))

  friction_rises(hose, band.low, flow)
  friction_rises(hose, flow, band.high)
}

// The minimum is easiest to keep at the band's low flow, and the rating at its high flow.
pub fn Passage.of_hose(
  gear: Gear,
  route: Route,
  band: Band,
  hose: Hose,
  at_m: Distance,
) -> Passage {
  claim result.carries(gear, route, band, hose, at_m)

  leg = Leg { pump: none, hose }
  slow = Stage(route, leg, at_m, 0, band.low)
  fast = Stage(route, leg, at_m, 0, band.high)
  rating = hose.rating_kpa * one_kpa
  Passage {
    entry: Span {
      low: gear.min_hose_kpa * one_kpa - slow.lowest.pressure,
      high: rating - fast.highest.pressure,
    },
    gain: Span { low: fast.end, high: slow.end },
    ceiling: rating,
  }
}

// Returns the pressures that these can lead to.
pub fn Passage.after(self, span: Span) -> Span {
  entering = span.overlap(@entry)
  Span { low: entering.low + @gain.low, high: min(entering.high + @gain.high, @ceiling) }
}

// Returns the pressures that either can't enter, or can only lead to these.
pub fn Passage.before(self, span: Span) -> Span {
  (low, high) = (span.low - @gain.low, span.high - @gain.high)
  Span {
    low: if low <= @entry.low { -endless } else { low },
    high: if high >= @entry.high or span.high >= @ceiling { endless } else { high },
  }
}
