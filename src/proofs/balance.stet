// Why a lean balances. The last guess is close to the radius of the body's path, so the two give
// nearly the same tangent, and so nearly the same load and sine.

part of cornering

proof fn close_guess_balances(speed: Speed, radius: Radius, height: Height, guess: BodyRadius) {
  spec tangent = tangent_of_lean(speed, guess)
  spec load = secant(tangent)
  spec inset = height * tangent / load

  require (guess - (radius - inset)).abs() <= balance_slack * radius

  spec implied = radius / (radius / (radius - inset))
  spec other = speed * speed / (9.80665 * implied)
  claim 0.0 <= inset <= 2.01 and 1.0 <= load <= 2e11
  claim (load - secant(other)).abs() <= 1e-13 * load
  claim (implied - (radius - height * (other / load))).abs() <= 1e-13 * radius

  prove 0.0 <= tangent <= 1e11
  inset_is_in_range(tangent, height)
  guess_is_close(radius, radius - inset, guess)
  tangent_is_close(speed, guess, implied)
  lean_is_close(tangent, other, height)
  errors_add_up(radius, implied, inset, height * (other / load))
}

proof fn inset_is_in_range(tangent: F64, height: Height) {
  require 0.0 <= tangent <= 1e11
  claim 1.0 <= secant(tangent) <= 2e11 and 0.0 <= height * tangent / secant(tangent) <= 2.01
}

proof fn errors_add_up(radius: Radius, implied: F64, inset: F64, other_inset: F64) {
  require 0.0 <= inset <= 2.01, (other_inset - inset).abs() <= 1e-13
  require 3.0 <= implied <= 32_001.0, (implied - (radius - inset)).abs() <= 1e-15 * radius
  claim (implied - (radius - other_inset)).abs() <= 1e-13 * radius
}

proof fn guess_is_close(radius: Radius, body_radius: F64, guess: BodyRadius) {
  require radius - 2.01 <= body_radius <= radius
  require (guess - body_radius).abs() <= balance_slack * radius

  // This is the radius that the lean's wheel ratio stands for.
  spec implied = radius / (radius / body_radius)
  claim (implied - body_radius).abs() <= 1e-15 * radius
  claim (implied - guess).abs() <= 2e-14 * guess

  prove 3.9 <= body_radius <= 32_000.0
}

proof fn tangent_is_close(speed: Speed, guess: BodyRadius, implied: F64) {
  require 3.0 <= implied <= 32_001.0, (implied - guess).abs() <= 2e-14 * guess

  spec tangent = tangent_of_lean(speed, guess)
  claim (tangent_of_lean(speed, implied) - tangent).abs() <= 3e-14 * tangent + 1e-30
}

proof fn lean_is_close(tangent: F64, other: F64, height: Height) {
  require 0.0 <= tangent <= 1e11, 0.0 <= other <= 1e11
  require (other - tangent).abs() <= 3e-14 * tangent + 1e-30

  spec load = secant(tangent)
  claim (load - secant(other)).abs() <= 1e-13 * load
  claim (height * (other / load) - height * tangent / load).abs() <= 1e-13

  prove 1.0 <= load <= 2e11 and tangent <= 1.001 * load
  prove (other / load - tangent / load).abs() <= 4e-14
}
