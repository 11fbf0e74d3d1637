// How a program's time, or its memory on each machine, depends on the setup. One step takes
//
//     shared * size^exponent / machines    what the machines divide between them
//       + serial * size^exponent           what they can't divide, or each have a copy of
//       + fixed                            what doesn't depend on either
//       + messages * log2(machines)        keeping the machines in step
//
// and a run takes that for each step, after a start-up of
//
//     launch + loading * size                                 what the machines can't divide
//       + (shared_launch + shared_loading * size) / machines  what they do divide
//       + joining * machines                                  starting each of them in turn
//
// Any part of a start-up that has no term here can be taken for the steps', and scaled up with
// them. Memory, and the time of a study without steps, are one step with no start-up.
import ./least_squares { dot, Row, unknowns, Vector }
import ./trial { Setup }

// The terms above, with the penalty that each leaning puts on their weights. A Vector has a number
// for each, at `Int(term)`.
table Term       | is_startup: Bool | simple_penalty: F64 | flat_penalty: F64 {
  shared         | false            | 0.01                | 1.0
  serial         | false            | 1.0                 | 1.0
  fixed          | false            | 1.0                 | 0.0
  messages       | false            | 1.0                 | 0.01
  launch         | true             | 1.0                 | 1.0
  loading        | true             | 1.0                 | 1.0
  shared_launch  | true             | 1.0                 | 1.0
  shared_loading | true             | 1.0                 | 1.0
  joining        | true             | 1.0                 | 1.0
}

fn by_term(value_of: fn(Term) -> F64) -> Vector {
  var values = [0.0; unknowns]
  for at, term in Term.all { values[at] = value_of(term) }
  values
}

pub type Amount = Int where it >= 1

pub data Point { setup: Setup, value: Amount }

pub type Curve {
  exponent: F64,
  unit: F64,         // The largest size measured. Sizes are divided by it.
  only_steps: F64?,  // The steps of every measurement, if they all have the same.
  ceilings: Vector,  // The most that each coefficient could be, if its term were the only one.
  weights: Vector,   // Each coefficient, as a share of its ceiling.
  loss: F64,
}

// How much two runs of one setup are assumed to differ, as a share of their value.
pub const usual_noise = 0.05

const min_exponent = 1.0
const max_exponent = 4.0

// Trials often leave several curves that fit alike. A leaning chooses among them, by a small
// penalty on each weight, and on the distance from its own exponent.
pub type Leaning { penalties: Vector, exponent: F64 = 1.0, exponent_penalty: F64 = 1.0 }

// Nearly everything is shared. Forecasts are made with this.
pub const simple = Leaning { penalties: by_term(term => term.simple_penalty) }

// As little as possible grows with the size, or is shared.
pub const flat = Leaning { penalties: by_term(term => term.flat_penalty) }

// As much as possible is put down to work that grows fast with the size.
pub const steep = Leaning { ..simple, exponent: 3.0, exponent_penalty: 0.01 }

// Falling short of a floor counts this many times as much as missing a measurement. Otherwise a few
// small runs would outvote the larger one that failed.
const floor_firmness = 4.0

// Returns the curve that comes nearest to `measured`, without falling far short of `floors`.
pub fn fit(measured: [Point], floors: [Point], leaning: Leaning = simple) -> Curve {
  require not measured.is_empty()

  // Floors that the measurements already clear have no effect at all.
  claim if best_curve(measured, [], leaning).clears(floors) {
    identical(result, best_curve(measured, [], leaning))
  }

  // Otherwise they're all used, and still as floors.
  claim if not best_curve(measured, [], leaning).clears(floors) {
    identical(result, best_curve(measured, floors, leaning))
  }

  plain = best_curve(measured, [], leaning)
  if plain.clears(floors) { plain } else { best_curve(measured, floors, leaning) }
}

pub fn Curve.at(self, setup: Setup) -> F64 { @total(@terms(setup)) }

// No Amount is under 1, though the terms can be: a curve that's all messages is 0 on one machine.
fn Curve.total(self, terms: Vector) -> F64 { max(dot(terms, @weights), 1.0) }

pub fn Curve.clears(self, floors: [Point]) -> Bool {
  claim result == every floor in floors { @at(floor.setup) >= F64(floor.value) }

  floors.all(floor => @at(floor.setup) >= F64(floor.value))
}

// Missing one measurement by its noise adds 1 to a curve's loss. Curves within this fit about
// alike.
const little_loss = 2.0

// Returns whether a curve that reaches `point` would fit about as well as this one, which has to be
// the fit of the same `measured` and `floors`.
pub fn Curve.could_reach(self, point: Point, measured: [Point], floors: [Point]) -> Bool {
  best_curve(measured, floors + [point], simple).loss < @loss + little_loss
}

// The numbers that a fit chooses: the weights, and then the exponent.
pub const parameters = unknowns + 1

// Returns how fast the logarithm of `at(setup)` moves with each parameter.
pub fn Curve.sensitivity(self, setup: Setup) -> [F64; parameters] {
  terms = @terms(setup)
  value = @total(terms)
  (shared, serial) = (Int(Term.shared), Int(Term.serial))
  growing = terms[shared] * @weights[shared] + terms[serial] * @weights[serial]
  by_exponent = growing * (F64(setup.size) / @unit).ln()

  // If the measurements all have the same steps, a start-up would come out of the time of those
  // steps. So it only puts other numbers of steps in doubt.
  shift = if @only_steps is some(steps) { 1.0 - F64(setup.steps) / steps } else { 1.0 }
  var slopes = [0.0; parameters]
  for i, term in Term.all {
    slopes[i] = if term.is_startup { shift * terms[i] / value } else { terms[i] / value }
  }

  slopes[unknowns] = by_exponent / value
  slopes
}

// Returns each term's value if its weight were 1.
fn Curve.terms(self, setup: Setup) -> Vector {
  size = F64(setup.size) / @unit
  work = size.pow(@exponent)
  (machines, steps) = (F64(setup.machines), F64(setup.steps))
  by_term(term => {
    ceiling = @ceilings[Int(term)]
    match term {
      :shared => steps * ceiling * work / machines
      :serial => steps * ceiling * work
      :fixed => steps * ceiling
      :messages => steps * ceiling * machines.log2()
      :launch => ceiling
      :loading => ceiling * size
      :shared_launch => ceiling / machines
      :shared_loading => ceiling * size / machines
      :joining => ceiling * machines
    }
  })
}

// Searches for the exponent in even steps, and then closes in on the best of them.
fn best_curve(measured: [Point], floors: [Point], leaning: Leaning) -> Curve {
  // The solver always gets a bound for each floor, and equations only for the measurements and the
  // penalties.
  claim before least_squares.solve(equations, bounds) {
    equations.size == measured.size + unknowns and bounds.size == floors.size
  }

  var best = with_exponent(measured, floors, leaning, min_exponent)
  var step = 0.25
  var next = min_exponent + 0.25
  while next <= max_exponent {
    tried = with_exponent(measured, floors, leaning, next)
    if tried.loss < best.loss { best = tried }
    next += step
  }

  for _ in 0..6 {
    step /= 2.0
    for exponent in [best.exponent - step, best.exponent + step] {
      if exponent < min_exponent or exponent > max_exponent { continue }
      tried = with_exponent(measured, floors, leaning, exponent)
      if tried.loss < best.loss { best = tried }
    }
  }

  best
}

fn with_exponent(measured: [Point], floors: [Point], leaning: Leaning, exponent: F64) -> Curve {
  largest = measured.max_by(point => point.setup.size) else panic("a curve needs a measurement")
  steps = largest.setup.steps
  var curve = Curve {
    exponent,
    unit: F64(largest.setup.size),
    only_steps: if measured.all(point => point.setup.steps == steps) { F64(steps) } else { none },
    ceilings: [1.0; unknowns],
    weights: [0.0; unknowns],
    loss: 0.0,
  }

  var ceilings = [F64.infinity(); unknowns]
  for point in measured {
    // One machine sends no messages, so it puts no ceiling on them. Treat it as two for that term.
    var terms = curve.terms(point.setup)
    terms[Int(Term.messages)] = max(terms[Int(Term.messages)], 1.0)
    for i in 0..unknowns { ceilings[i] = min(ceilings[i], F64(point.value) / terms[i]) }
  }

  curve.ceilings = ceilings

  var rows = measured.map(point => curve.row(point, 1.0))
  for i, penalty in leaning.penalties {
    var factors = [0.0; unknowns]
    factors[i] = penalty
    rows.push(Row { factors: curve.fitted_part(factors), target: 0.0 })
  }

  solution = least_squares.solve(rows, floors.map(point => curve.row(point, floor_firmness)))
  distance = leaning.exponent_penalty * (exponent - leaning.exponent)
  Curve { ..curve, weights: solution.weights, loss: solution.loss + distance.powi(2) }
}

// Returns an equation whose miss is counted in multiples of the point's noise.
fn Curve.row(self, point: Point, firmness: F64) -> Row {
  value = F64(point.value)
  noise = noise_of(value) * value / firmness
  var factors = @terms(point.setup)
  for edit factor in factors { factor /= noise }
  Row { factors: @fitted_part(factors), target: value / noise }
}

// Only measurements with different steps can show a start-up. Until then it's left at 0, whatever
// the floors suggest.
fn Curve.fitted_part(self, factors: Vector) -> Vector {
  var kept = factors
  if @only_steps is not none {
    for i, term in Term.all {
      if term.is_startup { kept[i] = 0.0 }
    }
  }

  kept
}

// As a share of the value. It was rounded to a whole number, which matters for a small one.
pub fn noise_of(value: F64) -> F64 { usual_noise.hypot(0.5 / value) }
