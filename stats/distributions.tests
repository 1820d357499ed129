// The reference values were worked out to 50 digits with mpmath.

import math { pi }
import ./helpers { is_close }

test "t tails match the reference, from one degree of freedom to trillions" {
  cases = [
    (0.001, 1.0, 0.9993633804398389),
    (1.0, 1.5, 0.45113536727671033),
    (2.228, 10.0, 0.05001177181711137),
    (0.5, 17.776, 0.6232080584057411),
    (4.0, 29.0, 0.0004000639456524914),
    (4.0, 31.0, 0.0003653050535646448),
    (30.0, 100.0, 8.380332558688292e-52),
    (100000000.0, 3.0, 2.2053155816871673e-24),
    (1.0, 1000000.0, 0.31731074983357815),
    (1.96, 1000000000.0, 0.0499957905737296),
    (35.0, 1000000000.0, 2.2506669831351762e-268),
    (5.0, 100000000000000.0, 5.733031437593542e-07),
  ]

  for (t, degrees, tails) in cases {
    expect is_close(t_two_tails(t, degrees), tails)
    expect is_close(t_two_tails(-t, degrees), tails)
    expect is_close(t_upper_tail(t, degrees), tails / 2.0)
    expect is_close(t_upper_tail(-t, degrees), 1.0 - tails / 2.0)
  }
}

test "F tails match the reference" {
  cases = [
    (0.01, 3.0, 1.0, 0.9978716009415859),
    (4.846, 2.0, 27.0, 0.01591098699872684),
    (0.3, 5.0, 7.5, 0.8989585370582674),
    (1.0, 40.0, 40.0, 0.5),
    (250.0, 9.0, 90.0, 1.1543780463957756e-59),
    (3.0, 4.0, 100000000.0, 0.017351269698418624),
    (1.2, 999.0, 3.0, 0.5243701454911855),
    (0.99, 10000.0, 1000000.0, 0.7584520901991405),
    (1.3, 10000.0, 1000000.0, 3.2892833044031263e-83),
    (1.0001, 100000000.0, 100000000.0, 0.3085463403041796),
  ]

  for (f, numerator, denominator, tail) in cases {
    expect is_close(f_tail(f, numerator, denominator), tail)
  }
}

test "F tails match the reference where neither degree of freedom is whole" {
  cases = [
    (0.02, 1.0727, 4.2909, 0.9070143745157477),
    (0.9, 1.5, 1.5, 0.5219689396732836),
    (3.2, 2.1181, 10.59, 0.0798748692009779),
    (40.0, 6.37, 630.63, 2.7602070465929347e-43),
    (1.7, 8.99, 898991.01, 0.0831120764428529),
    (1.1, 499.75, 499250.25, 0.06045120734555496),
  ]

  for (f, numerator, denominator, tail) in cases {
    expect is_close(f_tail(f, numerator, denominator), tail)
  }
}

test "critical values match the reference" {
  cases = [
    (0.05, 1.0, 12.706204736174705),
    (0.05, 10.0, 2.228138851986275),
    (0.5, 2.5, 0.7850136829923011),
    (0.1, 17.776, 1.7352481910477706),
    (0.01, 120.0, 2.617421145106866),
    (0.05, 1000000000.0, 1.9599639869123255),
    (1e-16, 1.0, 6366197723675814.0),
    (1e-25, 40.0, 24.538666138060936),
  ]

  for (chance, degrees, t) in cases { expect is_close(t_critical(chance, degrees), t) }
}

test "the tails run from exactly 1 to exactly 0" {
  degrees = each(1.0, 7.5, 1e12)
  expect t_two_tails(0.0, degrees) == 1.0
  expect t_two_tails(F64.infinity(), degrees) == 0.0
  expect f_tail(0.0, 3.0, degrees) == 1.0
  expect f_tail(F64.max_value(), 3.0, degrees) < 1e-150
}

test "the tails agree with the closed forms that a few degrees of freedom have" (n: u32, m: u16) {
  x = (F64(n) + 1.0) / 1000.0
  degrees = 1.0 + F64(m) / 8.0
  expect is_close(t_two_tails(x, 1.0), 2.0 / pi * (1.0 / x).atan())

  exact = (-degrees / 2.0 * (2.0 * x / degrees).log1p()).exp()
  expect f_tail(x, 2.0, degrees).is_near(exact, 1e-11 * exact + 1e-300)
}

test "a critical value has the tails that were asked for" (halvings: u8, n: u32) {
  chance = F64(0.5).pow(1.0 + F64(halvings) / 2.0)
  degrees = 1.0 + F64(n) / 16.0
  expect is_close(t_two_tails(t_critical(chance, degrees), degrees), chance)
}

test "the tails on either side of an F add up to 1" (n: u32, m: u32, step: i8) {
  (numerator, denominator) = (1.0 + F64(n), 1.0 + F64(m) / 4.0)
  f = (F64(step) / 32.0 * (1.0 / numerator + 1.0 / denominator).sqrt()).exp()
  total = f_tail(f, numerator, denominator) + f_tail(1.0 / f, denominator, numerator)
  expect total.is_near(1.0, 1e-10)
}
