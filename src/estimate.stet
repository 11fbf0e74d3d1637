// A fitted curve, and how far it can be trusted at each setup.
//
// Each measurement narrows the covariance of the curve's parameters, as in a Kalman filter. The
// same step says how much a trial would teach before it's run.
import ./curve { Curve, Leaning, parameters, Point }
import ./trial { Setup }

type Direction = [F64; parameters]

pub type Estimate {
  pub readonly curve: Curve,
  covariance: [Direction; parameters],
  pub readonly scatter: F64,  // The measurements' typical miss, as a share of their values.
}

// Before any measurement, each weight is anywhere from 0 to 1, and the exponent is about as unsure.
const first_variance = 0.25

// Floors move the curve, but they aren't measurements, so they make it no surer.
pub fn Estimate.new(
  measured: [Point],
  floors: [Point],
  leaning: Leaning = curve.simple,
) -> Estimate {
  require not measured.is_empty()
  claim identical(result, around(curve.fit(measured, floors, leaning), measured))

  around(curve.fit(measured, floors, leaning), measured)
}

fn around(fitted: Curve, measured: [Point]) -> Estimate {
  claim identical(result.curve, fitted)

  var squares = 0.0
  for point in measured {
    // A miss of half a unit is only rounding.
    miss = max((fitted.at(point.setup) - F64(point.value)).abs() - 0.5, 0.0)
    squares += (miss / F64(point.value)).powi(2)
  }

  var estimate = Estimate {
    curve: fitted,
    covariance: [[0.0; parameters]; parameters],
    scatter: (squares / F64(measured.size)).sqrt(),
  }

  for i in 0..parameters { estimate.covariance[i][i] = first_variance }
  for point in measured { estimate.narrow_by(point.setup) }
  estimate
}

pub fn Estimate.at(self, setup: Setup) -> F64 { @curve.at(setup) }

// Returns the standard deviation of the logarithm of `at(setup)`, so 0.1 is about 10%.
pub fn Estimate.doubt(self, setup: Setup) -> F64 {
  direction = @curve.sensitivity(setup)

  // Rounding can leave a variance just under 0.
  max(dot(direction, @apply(direction)), 0.0).sqrt()
}

// Returns the same curve, with the doubt that would be left once `trial` had been measured too.
pub fn Estimate.after(self, trial: Setup) -> Estimate {
  var narrowed = self
  narrowed.narrow_by(trial)
  narrowed
}

fn Estimate.narrow_by(edit self, setup: Setup) {
  direction = @curve.sensitivity(setup)
  moved = @apply(direction)
  noise = max(curve.noise_of(@at(setup)), @scatter)
  variance = max(dot(direction, moved), 0.0) + noise * noise
  for i in 0..parameters {
    for j in 0..parameters { @covariance[i][j] -= moved[i] * moved[j] / variance }
  }
}

fn Estimate.apply(self, direction: Direction) -> Direction {
  var product = [0.0; parameters]
  for i, row in @covariance { product[i] = dot(row, direction) }
  product
}

fn dot(a: Direction, b: Direction) -> F64 {
  var total = 0.0
  for i in 0..parameters { total += a[i] * b[i] }
  total
}
