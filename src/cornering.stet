// The cornering model. The bike and rider are one mass that leans just enough to balance:
//
//   tan(lean) = speed² / (gravity × (radius − height × sin(lean)))

part proofs/balance

import ./track { Radius }

pub const gravity = 9.80665

// The speed of the body, in m/s. No ride has the energy to come near the upper end.
pub type Speed = F64 where 0.0 <= it <= 1e6

// The height of the center of mass when upright, in meters.
pub type Height = F64 where 0.0 <= it <= 2.0

pub type Lean {
  pub readonly wheel_ratio: F64,  // how far the wheels travel for each meter that the body does
  pub readonly tire_load: F64,    // how hard the tires press, as a multiple of the weight
}
  // A lean never lengthens the body's path, and never takes weight off the tires.
  claim 1.0 <= @wheel_ratio <= 1.6
  claim 1.0 <= @tire_load <= 1e12

pub const upright = Lean { wheel_ratio: 1.0, tire_load: 1.0 }

// The radius of the body's path is at most 2 m less than the bend's, and a guess is never far off.
type BodyRadius = F64 where 3.0 <= it <= 32_001.0

// A lean counts as balanced within this share of the radius, which is well above rounding.
const balance_slack = 1e-14

pub fn lean_in_bend(speed: Speed, radius: Radius, height: Height) -> Lean {
  claim result.balances(speed, radius, height)

  // The lean and the radius of the body's path depend on each other, so that radius is found by
  // Newton's method. A real track takes two or three corrections, and the tightest bend four.
  var guess: BodyRadius = radius
  loop {
    tangent = tangent_of_lean(speed, guess)
    tire_load = secant(tangent)
    inset = height * tangent / tire_load
    body_radius = radius - inset
    error = guess - body_radius
    if error.abs() <= balance_slack * radius {
      proof close_guess_balances(speed, radius, height, guess)
      return Lean { wheel_ratio: radius / body_radius, tire_load }
    }

    // This is how fast the error grows with the guess.
    slope = 1.0 - inset / (guess * tire_load * tire_load)
    guess -= error / slope
  }
}

fn tangent_of_lean(speed: Speed, body_radius: BodyRadius) -> F64 {
  speed * speed / (gravity * body_radius)
}

fn secant(tangent: F64) -> F64 { (1.0 + tangent * tangent).sqrt() }

// Whether README.md's equations hold, to 1 part in 10¹³. The longest ride, 100 km at the stall
// speed, takes about 10⁵ s. That share of it is 10 ns, far below the 0.01 ms that the lean may move
// a time.
spec fn Lean.balances(self, speed: Speed, radius: Radius, height: Height) -> Bool {
  body_radius = radius / @wheel_ratio
  tangent = speed * speed / (9.80665 * body_radius)
  sine = tangent / @tire_load
  (@tire_load - (1.0 + tangent * tangent).sqrt()).abs() <= 1e-13 * @tire_load
    and (body_radius - (radius - height * sine)).abs() <= 1e-13 * radius
}
