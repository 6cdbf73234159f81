import ./samples { band, ground, narrow, truck, twin }
import ./units { one_lpm, whole_kpa }

fn kpa(low: Int, high: Int) -> Span { Span { low: low * one_kpa, high: high * one_kpa } }

fn whole(span: Span) -> (Int, Int) { (whole_kpa(span.low), whole_kpa(span.high)) }

// It can add 700 kPa, and needs 100 at its intake.
fn pump() -> Passage { Passage.of_pump(twin(), band(100, 200), 30, 1000 * one_kpa) }

// It loses 17 kPa at 100 L/min and 68 at 200, and has a crest that takes 98 kPa half way along.
fn hose() -> Passage {
  Passage.of_hose(truck(), ground([(0, 0), (15, 10), (30, 0)], []), band(100, 200), narrow(), 0)
}

test "a pump adds anything up to its curve, to a pressure that its intake can take" {
  expect pump().after(kpa(50, 200)) == kpa(100, 900)
  expect pump().after(kpa(400, 500)) == kpa(400, 1000)
}

test "a hose carries what keeps its crest full and doesn't burst it, at any flow in the band" {
  expect whole(hose().entry) == (157, 1400)
  expect whole(hose().after(kpa(500, 600))) == (432, 583)
  expect whole(hose().after(kpa(0, 2000))) == (88, 1383)
}

test "a span that misses a window grows to all that's on its side" {
  window = Span { low: 10, high: 20 }
  expect Span { low: 0, high: 9 }.outside(window) == Span { low: -endless, high: 9 }
  expect Span { low: 25, high: 30 }.outside(window) == Span { low: 21, high: endless }
  expect Span { low: 0, high: 10 }.outside(window) is none
  expect Span { low: 20, high: 30 }.outside(window) is none
  expect Span.all().outside(Span { low: 11, high: 10 }) == Span.all()
}

test "going back takes in the pressures that can't enter, if they're next to the others" {
  expect pump().before(kpa(150, 900)) == kpa(150, 200)
  expect pump().before(kpa(100, 900)) == Span { low: -endless, high: 200 * one_kpa }
  expect pump().before(kpa(150, 1000)) == Span { low: 150 * one_kpa, high: endless }
  expect hose().before(hose().after(kpa(500, 600))) == kpa(500, 600)
  expect hose().before(hose().after(kpa(0, 2000))) == Span.all()
}
