// Whether the top of a tower, as high as it is so far, could carry the bell.
import ./loads { Load }
import ./plan { Plan, bell_width }
import ./statics
import ./stones { Place, Stone }
import ./survey { Burden, Reading, Survey }

// - `no_seat` counts the spans under the bell that have no stone in the top course.
// - `too_weak` has a stone that would give way even once all the mortar has cured.
// - `curing` has the numbers of the stones whose mortar has to cure first.
pub type Trial = no_seat(Int) | too_weak(Reading) | curing(List<Int>) | carries

pub fn top_course(stones: [Stone]) -> Int { stones.map(it => Int(it.place.course)).max() else 0 }

// Where the stones that the bell's frame stands on have to be.
pub fn seat(plan: Plan) -> Place {
  Place { course: plan.height, left: plan.bell_left, width: bell_width }
}

// How many of the four spans under the bell have no stone in this course.
pub spec fn bare_spans(plan: Plan, stones: [Stone], course: Int) -> Int {
  range_list(plan.bell_left, plan.bell_left + 4).count(span => {
    not any stone in stones {
      stone.place.course == course and statics.has_span(stone.place, span)
    }
  })
}

pub fn survey_with_bell(plan: Plan, stones: [Stone]) -> Survey {
  claim result.on_ground.sum(load => load.weight)
    == stones.sum(stone => stone.weight()) + plan.bell_weight
  claim if bare_spans(plan, stones, top_course(stones)) == 0 and statics.is_sound(result) {
    statics.is_on_firm_ground(
      result,
      plan.ground,
      stones.sum(stone => stone.weight()) + plan.bell_weight,
    )
  }

  hung = Load.centered(plan.bell_weight, plan.bell_left, bell_width)
  Survey(plan.ground, stones, on_top: Burden { load: hung, spans: seat(plan).spans() })
}

pub fn try_on(plan: Plan, stones: [Stone]) -> Trial {
  claim if result is :carries {
    every reading in survey_with_bell(plan, stones).readings { reading.trouble() is none }
  }

  top = top_course(stones)
  bare = seat(plan).spans().count(span => not stones.any(it => it.place.covers(top, span)))
  if bare > 0 { return :no_seat(bare) }

  today = survey_with_bell(plan, stones)
  if today.fault() is none { return :carries }

  cured = stones.map(stone => Stone { ..stone, is_fresh: false })
  if survey_with_bell(plan, cured).fault() is some(weak) { return :too_weak(weak) }
  :curing(today.readings.filter(it => it.trouble() is not none).map(it => it.stone.number))
}

pub fn can_be_raised(plan: Plan, stones: [Stone]) -> Bool {
  top_course(stones) == plan.height and try_on(plan, stones) is :carries
}
