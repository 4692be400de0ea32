// The table of what each tooth releases, over one engine cycle. It's built before the engine
// starts.
import /src/engine { Engine, steps_per_tooth }
import /src/plan { Plan }
import ./predictor { Distance, Predictor }

// One of a task's angles. For the first tooth, an angle at the end of the cycle before is negative.
// The predictor covers the distance from the tooth to the task's deadline.
pub data Mark { task: Size, degree: Int, predictor: Frozen<Predictor> }

// Returns, for each tooth, the marks that lie after the tooth before it and up to itself.
pub fn marks_by_tooth(plan: Plan) -> List<List<Mark>> {
  var predictors = Predictors { engine: plan.engine }, teeth = List<List<Mark>>()
  for tooth in 0..2 * plan.engine.teeth { teeth.push(marks_at(plan, tooth, edit predictors)) }
  teeth
}

fn marks_at(plan: Plan, tooth: Int, edit predictors: Predictors) -> List<Mark> {
  teeth = plan.engine.teeth
  here = tooth * steps_per_tooth
  first_degree = (here - steps_per_tooth).floor_div(teeth) + 1
  end_degree = here.floor_div(teeth) + 1
  var marks = List<Mark>()
  for task in 0..plan.tasks.size {
    :angular(angles) = plan.tasks[task].trigger else continue
    for degree in first_degree..end_degree {
      if not angles.has(degree) { continue }
      distance = Distance.of((degree + angles.deadline) * teeth - here)
        else panic("a plan has no blind angles")
      marks.push(Mark { task, degree, predictor: predictors.for_distance(distance) })
    }
  }

  marks
}

// Marks that are equally far from their deadlines share a table.
type Predictors { engine: Engine, by_distance: Map<Distance, Frozen<Predictor>> = Map() }

fn Predictors.for_distance(edit self, distance: Distance) -> Frozen<Predictor> {
  if @by_distance.get(distance) is some(known) { return known }
  predictor = Frozen.of(Predictor(@engine, distance))
  @by_distance[distance] = predictor
  predictor
}
