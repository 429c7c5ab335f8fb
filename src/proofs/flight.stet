// The terms behind the claims about flights.
part of flight

// Whether these are one spark's steps in order, with no split.
spec fn is_one_line(steps: [Step], spark: Spark) -> Bool {
  every at, step in steps {
    step.heat <= spark.heat
      and if at == 0 { starts_with(step, spark) } else { continues(step, steps[at - 1]) }
  }
}

spec fn ends_with(step: Step, spark: Spark) -> Bool {
  spark.now == step.tick + 1 and identical(spark.position, step.path.to) and spark.heat <= step.heat
}

spec fn is_open_space(obstacles: Obstacles) -> Bool {
  every path: Segment { obstacles.first_contact(path) is none }
}
