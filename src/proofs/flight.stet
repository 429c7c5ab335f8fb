// All of the terms that the claims about flights use, apart from those of a single tick.
part of flight

spec fn is_one_trail(steps: [Step], spark: Spark) -> Bool {
  every step in steps {
    starts_with(step, spark) or any earlier in steps { continues(step, earlier) }
  }
}

spec fn continues(step: Step, earlier: Step) -> Bool {
  step.tick == earlier.tick + 1
    and identical(step.path.from, earlier.path.to)
    and step.heat <= earlier.heat
}

spec fn starts_with(step: Step, spark: Spark) -> Bool {
  step.tick == spark.now and identical(step.path.from, spark.position) and step.heat == spark.heat
}

// Whether these are one spark's steps in order, with no split.
spec fn is_one_line(steps: [Step], spark: Spark) -> Bool {
  every at, step in steps {
    step.heat <= spark.heat
      and if at == 0 { starts_with(step, spark) } else { continues(step, steps[at - 1]) }
  }
}

spec fn ends_with(step: Step, spark: Spark) -> Bool {
  spark.now == step.tick + 1 and identical(spark.position, step.path.to) and spark.heat <= step.heat
}
