// Why the probe misses no way to finish. A span is only called dead once each step from its place
// has been shown to lead nowhere.

part of probe

import /src/course { Progress, Step, is_wanted, is_within_reach, wanted_line_is_a_way }
import /src/plan { hose_length, is_owned }
import /src/tally { after_hose, after_pump, key_count }
import /src/units { Flow }

spec fn is_dead(course: Course, laid: Progress, span: Span) -> Bool {
  opaque

  every pressure: Int {
    if span.has(pressure) { not course.can_finish(laid, pressure) }
  }
}

spec fn is_useless(course: Course, laid: Progress, span: Span, step: Step) -> Bool {
  opaque

  every pressure: Int {
    if span.has(pressure) { not course.can_finish_by(laid, pressure, step) }
  }
}

spec fn are_dead(course: Course, dead_ends: Map<Place, List<Span>>) -> Bool {
  every place, spans in dead_ends {
    every span in spans { is_dead(course, place.progress(), span) }
  }
}

spec fn Probe.is_at(self, course: Course, key: Int) -> Bool {
  @stock.is_of(course.gear)
    and @stock.key == key
    and (every forecast in @forecasts { forecast.is_for(course) })
    and are_dead(course, @dead_ends)
}

proof fn all_steps_are_tried(course: Course, laid: Progress, span: Span) {
  require laid.at_m < course.length_m and course.steps.has(laid.at_m)
  require every step in course.steps[laid.at_m] { is_useless(course, laid, span, step) }
  claim is_dead(course, laid, span)
}
