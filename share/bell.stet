// Whether the top of a tower, as high as it is so far, could carry the bell.
import ./loads { Load }
import ./plan { Plan, bell_width }
import ./statics
import ./stones { Place, Span, Stone }
import ./survey { Burden, Reading, Survey }

// - `no_seat` counts the spans under the bell that have no stone in the top course.
// - `too_weak` has a stone that would give way even once all the mortar has cured.
// - `curing` has the numbers of the stones whose mortar has to cure first.
pub type Trial = no_seat(Int) | too_weak(Reading) | curing(List<Int>) | carries

pub fn top_course(stones: [Stone]) -> Int {
  claim every stone in stones { stone.place.course <= result }
  claim if stones.is_empty() {
    result == 0
  } else {
    any stone in stones { stone.place.course == result }
  }

  stones.map(it => Int(it.place.course)).max() else 0
}

// Where the stones that the bell's frame stands on have to be.
pub fn seat(plan: Plan) -> Place {
  claim result.course == plan.height and result.left == plan.bell_left and result.width == 4

  Place { course: plan.height, left: plan.bell_left, width: bell_width }
}

pub fn hung(plan: Plan) -> Burden {
  claim result.load.weight == plan.bell_weight
  claim result.spans.size == 4 and every i, span in result.spans { span == plan.bell_left + i }

  Burden {
    load: Load.centered(plan.bell_weight, plan.bell_left, bell_width),
    spans: seat(plan).spans(),
  }
}

// How many of the four spans under the bell have no stone in this course.
pub spec fn bare_spans(plan: Plan, stones: [Stone], course: Int) -> Int {
  range_list(plan.bell_left, plan.bell_left + 4).count(span => {
    not any stone in stones {
      stone.place.course == course and statics.has_span(stone.place, span)
    }
  })
}

// The spans under the bell that have no stone in this course.
pub fn bare_in_seat(plan: Plan, stones: [Stone], course: Int) -> List<Span> {
  claim result.size == bare_spans(plan, stones, course)

  left = plan.bell_left
  prove range_list(left, left + 4) == [left, left + 1, left + 2, left + 3]
  seat(plan).spans().filter(span => not stones.any(it => it.place.covers(course, span)))
}

pub fn survey_with_bell(plan: Plan, stones: [Stone]) -> Survey {
  claim result.on_ground.sum(load => load.weight)
    == stones.sum(stone => stone.weight()) + plan.bell_weight
  claim result.on_ground.sum(load => load.moment)
    == stones.sum(stone => stone.weight() * (2 * stone.place.left + stone.place.width))
      + plan.bell_weight * (2 * plan.bell_left + 4)
  claim statics.is_survey_of(result, plan.ground, stones, survey.spread(hung(plan)))
  claim if bare_spans(plan, stones, top_course(stones)) == 0 and statics.is_sound(result) {
    statics.is_on_firm_ground(
      result,
      plan.ground,
      stones.sum(stone => stone.weight()) + plan.bell_weight,
    )
  }

  proof a_seated_bell_is_over_stone(plan, stones, top_course(stones), survey.spread(hung(plan)))
  Survey(plan.ground, stones, on_top: hung(plan))
}

proof fn a_seated_bell_is_over_stone(plan: Plan, stones: [Stone], course: Int, at_top: [Load]) {
  require every span, load in at_top { load == Load {} or 0 <= span - plan.bell_left < 4 }
  claim if bare_spans(plan, stones, course) == 0 { statics.is_over_stone(at_top, stones) }

  left = plan.bell_left
  prove range_list(left, left + 4) == [left, left + 1, left + 2, left + 3]
}

pub fn try_on(plan: Plan, stones: [Stone]) -> Trial {
  spec missing = bare_spans(plan, stones, top_course(stones))
  claim (result is :no_seat(_)) == (missing > 0)
  claim match result {
    :no_seat(count) => count == missing
    :carries => statics.is_sound(survey_with_bell(plan, stones))
    :too_weak(weak) => not statics.is_sound(survey_with_bell(plan, stones))
      and survey_with_bell(plan, once_cured(stones)).readings.has(weak)
      and weak.trouble() is not none
    :curing(numbers) => not statics.is_sound(survey_with_bell(plan, stones))
      and statics.is_sound(survey_with_bell(plan, once_cured(stones)))
      and numbers
        == survey_with_bell(plan, stones).readings
          .filter(it => it.trouble() is not none)
          .map(it => it.stone.number)
  }

  bare = bare_in_seat(plan, stones, top_course(stones))
  if not bare.is_empty() { return :no_seat(bare.size) }

  today = survey_with_bell(plan, stones)
  if today.fault() is none { return :carries }

  if survey_with_bell(plan, once_cured(stones)).fault() is some(weak) { return :too_weak(weak) }
  :curing(today.readings.filter(it => it.trouble() is not none).map(it => it.stone.number))
}

pub fn once_cured(stones: [Stone]) -> List<Stone> {
  claim result.size == stones.size
  claim every i, stone in result {
    not stone.is_fresh and stone.place == stones[i].place and stone.number == stones[i].number
  }

  stones.map(stone => Stone { ..stone, is_fresh: false })
}

pub fn can_be_raised(plan: Plan, stones: [Stone]) -> Bool {
  claim result
    == ((every stone in stones { stone.place.course <= plan.height })
      and bare_spans(plan, stones, plan.height) == 0
      and statics.is_sound(survey_with_bell(plan, stones)))
  claim if result {
    statics.is_on_firm_ground(
      survey_with_bell(plan, stones),
      plan.ground,
      stones.sum(stone => stone.weight()) + plan.bell_weight,
    )
  }

  top_course(stones) == plan.height and try_on(plan, stones) is :carries
}
