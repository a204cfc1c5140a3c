// The cornering model. The bike and rider are one mass that leans just enough to balance:
//
//   tan(lean) = speed² / (gravity × (radius − height × sin(lean)))

import ./track { Radius }

pub const gravity = 9.80665

// The speed of the body, in m/s. No ride has the energy to come near the upper end.
pub type Speed = F64 where 0.0 <= it <= 1e6

// The height of the center of mass when upright, in meters.
pub type Height = F64 where 0.0 <= it <= 2.0

pub type Lean {
  pub readonly wheel_ratio: F64,  // how far the wheels travel for each meter that the body does
  pub readonly tire_load: F64,    // how hard the tires press, as a multiple of the weight
}
  // A lean never lengthens the body's path, and never takes weight off the tires.
  claim 1.0 <= @wheel_ratio <= 1.6
  claim 1.0 <= @tire_load <= 1e12

pub const upright = Lean { wheel_ratio: 1.0, tire_load: 1.0 }

// Each round cuts the error by at least 5 times, and by about 60 times on a real track.
const balance_rounds = 6

pub fn lean_in_bend(speed: Speed, radius: Radius, height: Height) -> Lean {
  claim result.balances(speed, radius, height)

  // The lean and the radius of the body's path depend on each other, so they're found by iteration.
  var body_radius: F64 = radius
  for _ in 0..balance_rounds {
    invariant radius - 2.01 <= body_radius <= radius

    tangent = tangent_of_lean(speed, body_radius)
    body_radius = radius - height * tangent / secant(tangent)
  }

  Lean { wheel_ratio: radius / body_radius, tire_load: secant(tangent_of_lean(speed, body_radius)) }
}

fn tangent_of_lean(speed: Speed, body_radius: F64) -> F64 {
  speed * speed / (gravity * body_radius)
}

fn secant(tangent: F64) -> F64 { (1.0 + tangent * tangent).sqrt() }

// Whether README.md's equations hold, to 1 part in 10¹³. No ride lasts much over 10⁵ s.
spec fn Lean.balances(self, speed: Speed, radius: Radius, height: Height) -> Bool {
  body_radius = radius / @wheel_ratio
  tangent = speed * speed / (9.80665 * body_radius)
  sine = tangent / @tire_load
  (@tire_load - (1.0 + tangent * tangent).sqrt()).abs() <= 1e-13 * @tire_load
    and (body_radius - (radius - height * sine)).abs() <= 1e-13 * radius
}
