// Fits a falling arc to observations.
//
// A parabola won't do, since the air slows a jump serve by a third, and spin bends it. So an arc is
// a polynomial in time, fitted by least squares, whose higher terms are pulled toward what gravity
// and drag predict. A few observations give the predicted arc, and many reveal the spin.

import ./court { Observation, Point, gravity }
import ./settings { Settings }

const term_count = 6

type Terms = [F64; term_count]
type Matrix = [Terms; term_count]

// An arc's terms are enough for this much of a flight. Over the whole of a sky-high one, they miss
// the ball by 10 cm at each end.
pub const max_arc_length = 2600ms

// A longer flight's launch is worked out from this much of it.
const opening_length = 1500ms

// The ball's path between two contacts.
pub data Arc {
  origin: Moment,
  // The position at `origin`, then the velocity, the acceleration and so on.
  derivatives: [Point; term_count],
}

pub fn Arc.position_at(self, time: Moment) -> Point { @derivative_at(0, time) }

pub fn Arc.velocity_at(self, time: Moment) -> Point { @derivative_at(1, time) }

// Returns when a condition on the ball's position changes, or none if it's the same at both
// ends.
pub fn Arc.time_of_change(self, from: Moment, to: Moment, is_met: fn(Point) -> Bool) -> Moment? {
  claim if result is some(time) and from <= to { from <= time <= to }

  at_first = is_met(@position_at(from))
  if is_met(@position_at(to)) == at_first { return none }

  var low = from, high = to
  while high - low > 1us {
    middle = low + (high - low) / 2
    if is_met(@position_at(middle)) == at_first { low = middle } else { high = middle }
  }

  high
}

fn Arc.derivative_at(self, order: Size, time: Moment) -> Point {
  terms = terms_at(time - @origin)
  var sum = Point.zero()
  for i in order..term_count { sum += @derivatives[i] * terms[i - order] }
  sum
}

// Returns 1, t, t²/2, t³/6 and so on, for t in seconds.
fn terms_at(offset: Duration) -> Terms {
  seconds = offset.float_seconds()
  var terms = [1.0; term_count]
  for i in 1..term_count { terms[i] = terms[i - 1] * seconds / F64(i) }
  terms
}

// An arc, with how well it's known. Each misfit is a sum of squared errors, in standard deviations.
pub type Fit {
  pub readonly arc: Arc,
  // The standard deviation of an observation along each axis, in meters.
  pub readonly noise: F64,
  // How far the observations are from the arc.
  pub readonly misfit: F64,
  // How far the arc is from a ball's usual flight.
  pub readonly strain: F64,
  // The Cholesky factor of the normal equations, which the three axes share.
  factor: Matrix,
}

// Fits an arc to observations that are in time order.
pub fn Fit.new(observations: [Observation], noise: F64) -> Fit {
  require observations.size >= 2

  first = observations[0]
  last = observations[observations.size - 1]
  span = last.time - first.time
  origin = first.time + span / 2

  // On a parabola, the velocity halfway through is that of the chord.
  usual = usual_flight((last.position - first.position) / span.float_seconds())

  var normal = [[0.0; term_count]; term_count], sums = [Point.zero(); term_count]
  for i in 0..term_count {
    normal[i][i] = usual.weights[i]
    sums[i] = usual.derivatives[i] * usual.weights[i]
  }

  weight = 1.0 / (noise * noise)
  for observation in observations {
    terms = terms_at(observation.time - origin)
    for i in 0..term_count {
      sums[i] += observation.position * (terms[i] * weight)
      for j in 0..=i { normal[i][j] += terms[i] * terms[j] * weight }
    }
  }

  factor = cholesky(normal)
  arc = Arc { origin, derivatives: solve(factor, sums) }

  var misfit = 0.0, strain = 0.0
  for each in observations {
    misfit += (each.position - arc.position_at(each.time)).length_squared() * weight
  }

  for i in 0..term_count {
    strain += (arc.derivatives[i] - usual.derivatives[i]).length_squared() * usual.weights[i]
  }

  Fit { arc, noise, misfit, strain, factor }
}

// Fits the arc that a flight starts on.
pub fn Fit.of_opening(observations: [Observation], settings: Settings) -> Fit {
  length = observations[observations.size - 1].time - observations[0].time
  opening = if length <= max_arc_length {
    observations
  } else {
    observations.first_items(opening_length.micros() / settings.frame_interval.micros())
  }

  Fit(opening, settings.arc_noise())
}

// Fits the arc that a flight ends on.
pub fn Fit.of_closing(observations: [Observation], settings: Settings) -> Fit {
  closing = observations.last_items(max_arc_length.micros() / settings.frame_interval.micros())
  Fit(closing, settings.arc_noise())
}

// Lower is likelier. Fits of the same observations can be compared by it.
pub fn Fit.cost(self) -> F64 { @misfit + @strain }

// How much the cost would fall if one of the arc's own observations were left out. One that stands
// alone at an end pulls the arc toward itself, so its distance would understate that.
pub fn Fit.strangeness(self, observation: Observation) -> F64 {
  error = observation.position - @arc.position_at(observation.time)
  error.length_squared() / (@noise * @noise - @position_variance(observation.time))
}

// The variance of the arc's position along each axis. It grows quickly beyond the observations.
pub fn Fit.position_variance(self, time: Moment) -> F64 { @variance(0, time) }

pub fn Fit.velocity_variance(self, time: Moment) -> F64 { @variance(1, time) }

// A velocity that's only known roughly, with its variance along each axis.
pub data Velocity { mean: Point, variance: F64 }

pub fn Fit.velocity_at(self, time: Moment) -> Velocity {
  Velocity { mean: @arc.velocity_at(time), variance: @velocity_variance(time) }
}

fn Fit.variance(self, order: Size, time: Moment) -> F64 {
  terms = terms_at(time - @arc.origin)
  var solved = [0.0; term_count], total = 0.0
  for i in order..term_count {
    var rest = terms[i - order]
    for j in order..i { rest -= @factor[i][j] * solved[j] }
    solved[i] = rest / @factor[i][i]
    total += solved[i] * solved[i]
  }

  total
}

// What's expected of an arc's derivatives before it's seen. Each weight is one over a variance.
type UsualFlight { derivatives: [Point; term_count], weights: Terms }

// A volleyball slows by about this much for each meter that it flies.
const drag_per_meter = 0.03

fn usual_flight(velocity: Point) -> UsualFlight {
  speed = velocity.length()
  acceleration = gravity - velocity * (drag_per_meter * speed)
  along = velocity * velocity.normalize_or_zero().dot(acceleration)
  jerk = -(acceleration * speed + along) * drag_per_meter

  // Spin, and the doubt about drag, both grow with speed. Position and velocity are left free.
  doubt = 0.5 + 0.08 * speed + 0.008 * speed * speed
  jerk_doubt = 1.5 + 2.0 * doubt
  var weights = [0.0; term_count]
  for i, deviation in [doubt, jerk_doubt, 3.0 * jerk_doubt, 12.0 * jerk_doubt] {
    weights[i + 2] = 1.0 / (deviation * deviation)
  }

  zero = Point.zero()
  UsualFlight { derivatives: [zero, zero, acceleration, jerk, zero, zero], weights }
}

// Factors a symmetric matrix, of which only the lower triangle is given.
fn cholesky(matrix: Matrix) -> Matrix {
  var factor = [[0.0; term_count]; term_count]
  for i in 0..term_count {
    for j in 0..=i {
      var rest = matrix[i][j]
      for k in 0..j { rest -= factor[i][k] * factor[j][k] }
      factor[i][j] = if i == j { rest.sqrt() } else { rest / factor[j][j] }
    }
  }

  factor
}

fn solve(factor: Matrix, sums: [Point; term_count]) -> [Point; term_count] {
  var solved = sums
  for i in 0..term_count {
    for j in 0..i { solved[i] -= solved[j] * factor[i][j] }
    solved[i] = solved[i] / factor[i][i]
  }

  for i in reverse 0..term_count {
    for j in i + 1..term_count { solved[i] -= solved[j] * factor[j][i] }
    solved[i] = solved[i] / factor[i][i]
  }

  solved
}
