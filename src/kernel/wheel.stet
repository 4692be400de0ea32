// The table of what each tooth releases, over one engine cycle. It's built before the engine
// starts.
import /src/engine {
  Engine, Span, is_held_back, is_tooth, last_tooth_before, place_for, steps_per_place,
}
import /src/plan { Plan, is_angle_of }
import ./predictor { Distance, Predictor }

// One of a task's angles. For the first tooth, an angle at the end of the cycle before is negative.
// The predictor covers the distance from the tooth to the task's deadline. A mark takes the
// cheapest version from its band up if its task has `hurry`, and a gap holds it back.
pub data Mark { task: Size, degree: Int, predictor: Frozen<Predictor>, takes_cheapest: Bool }

// The place has a tooth, and the degree is one of the task's angles that lies after the tooth
// before and up to this one.
pub spec fn is_pass(plan: Plan, task: Int, degree: Int, place: Int) -> Bool {
  is_angle_of(plan, task, degree)
    and is_tooth(plan.engine, place)
    and last_tooth_before(plan.engine, place) * steps_per_place
      < degree * plan.engine.places
      <= place * steps_per_place
}

// The predictor measures from the tooth to the deadline of the task's pass at this degree.
pub spec fn aims_at_deadline(
  predictor: Predictor,
  plan: Plan,
  task: Int,
  degree: Int,
  tooth: Int,
) -> Bool {
  0 <= task < plan.tasks.size
    and plan.tasks[task].trigger is :angular(angles)
    and predictor.engine == plan.engine
    and predictor.span == tooth - last_tooth_before(plan.engine, tooth)
    and tooth * steps_per_place + predictor.distance
      == (degree + angles.deadline) * plan.engine.places
}

// Says whether the task's job for this angle hurries. A timed task's job has no angle.
pub spec fn is_hurried(plan: Plan, task: Int, angle: Int?) -> Bool {
  0 <= task < plan.tasks.size
    and plan.tasks[task].trigger is :angular(angles)
    and angles.has_hurry
    and angle is some(degree)
    and is_held_back(plan.engine, degree)
}

pub spec fn has_each_pass_once(marks: [Mark], plan: Plan, place: Int) -> Bool {
  every task: Int {
    every degree: Int {
      marks.count(mark => mark.task == task and mark.degree == degree)
        == Int(is_pass(plan, task, degree, place))
    }
  }
}

pub spec fn is_sound(marks: [Mark], plan: Plan, place: Int) -> Bool {
  every mark in marks {
    aims_at_deadline(mark.predictor, plan, mark.task, mark.degree, place)
      and mark.takes_cheapest == is_hurried(plan, mark.task, mark.degree)
  }
}

// Returns, for each place, the marks that lie after the tooth before it and up to itself. A place
// with no tooth has none.
pub fn marks_by_place(plan: Plan) -> List<List<Mark>> {
  claim result.size == 2 * plan.engine.places
  claim every place, marks in result {
    has_each_pass_once(marks, plan, place) and is_sound(marks, plan, place)
  }

  var predictors = Predictors { engine: plan.engine }, by_place = List<List<Mark>>()
  for place in 0..2 * plan.engine.places { by_place.push(marks_at(plan, place, edit predictors)) }
  by_place
}

fn marks_at(plan: Plan, place: Int, edit predictors: Predictors) -> List<Mark> {
  proved require predictors.engine == plan.engine
  claim predictors.engine == plan.engine
  claim has_each_pass_once(result, plan, place), is_sound(result, plan, place)

  if not plan.engine.has_tooth(place) { return [] }
  places = plan.engine.places
  span = plan.engine.span_at(place)
  here = place * steps_per_place
  first_degree = (here - span * steps_per_place).floor_div(places) + 1
  end_degree = here.floor_div(places) + 1
  prove every degree: Int {
    (first_degree <= degree < end_degree)
      == (last_tooth_before(plan.engine, place) * steps_per_place
        < degree * places
        <= place * steps_per_place)
  }

  var marks = List<Mark>()
  for task in 0..plan.tasks.size {
    invariant is_complete_before(marks, plan, place, task, first_degree)  // Earlier tasks are done.

    :angular(angles) = plan.tasks[task].trigger else continue
    for degree in first_degree..end_degree {
      invariant is_complete_before(marks, plan, place, task, degree)

      if not angles.has(degree) { continue }
      distance = Distance.of((degree + angles.deadline) * places - here)
        else panic("a plan has no blind angles")
      takes_cheapest = angles.has_hurry and not plan.engine.has_tooth(place_for(degree * places))
      marks.push(Mark { task, degree, predictor: predictors.get(span, distance), takes_cheapest })
    }
  }

  marks
}

spec fn is_complete_before(
  marks: [Mark],
  plan: Plan,
  place: Int,
  next_task: Int,
  next_degree: Int,
) -> Bool {
  every task: Int {
    every degree: Int {
      marks.count(mark => mark.task == task and mark.degree == degree) == Int(
        is_pass(plan, task, degree, place)
          and (task < next_task or (task == next_task and degree < next_degree))
      )
    }
  }
}

// Marks share a table if their teeth have the same span, and are equally far from their deadlines.
type Predictors { engine: Engine, known: Map<(Span, Distance), Frozen<Predictor>> = Map() }
  claim every key, predictor in @known {
    predictor.engine == @engine and (predictor.span, predictor.distance) == key
  }

fn Predictors.get(edit self, span: Span, distance: Distance) -> Frozen<Predictor> {
  claim @engine == old @engine, result.engine == @engine
  claim result.span == span, result.distance == distance

  if @known.get((span, distance)) is some(known) { return known }
  predictor = Frozen.of(Predictor(@engine, span, distance))
  @known[(span, distance)] = predictor
  predictor
}
