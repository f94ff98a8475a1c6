// A series gives the same Z as a curve, apart from rounding.
part of model

// Undoes Curve.series, with 0 as the value in a vacuum.
fn Series.curve(self) -> Curve {
  (b1, b2, b3, b4) = (@a1 * 200.0, @a2 * 4e4, @a3 * 8e6, @a4 * 1.6e9)
  Curve {
    c0: b1 + b2 + b3 + b4,
    c1: b1 + 2.0 * b2 + 3.0 * b3 + 4.0 * b4,
    c2: b2 + 3.0 * b3 + 6.0 * b4,
    c3: b3 + 4.0 * b4,
    c4: b4,
  }
}

pub fn Series.is_under(self, scale: F64) -> Bool {
  @a1.abs() <= 0.01 * scale
    and @a2.abs() <= 5e-5 * scale
    and @a3.abs() <= 1e-7 * scale
    and @a4.abs() <= 1e-10 * scale
}

fn Series.times(self, factor: F64) -> Series {
  Series { a1: @a1 * factor, a2: @a2 * factor, a3: @a3 * factor, a4: @a4 * factor }
}

fn Series.matches(self, curve: Curve) -> Bool {
  @is_under(1.0) and curve.is_under(20.0) and (@curve() - curve).is_under(1e-13)
}

// The same terms, for a mix in fractions and not in parts per thousand.
fn Expansion.in_fractions(self) -> Expansion {
  Expansion {
    nitrogen: @nitrogen,
    per_helium: @per_helium.times(1e3),
    per_oxygen: @per_oxygen.times(1e3),
    per_helium_squared: @per_helium_squared.times(1e6),
    per_helium_oxygen: @per_helium_oxygen.times(1e6),
  }
}

// The curves that an expansion's terms stand for.
fn Isotherm.terms(self) -> [Curve; 5] {
  [
    Curve { ..@nitrogen, c0: @nitrogen.c0 - 1.0 },
    @helium - @nitrogen + @nitrogen_excess() * 4.0,
    @oxygen - @nitrogen,
    @nitrogen_excess() * -4.0,
    (@oxygen_excess() - @nitrogen_excess()) * 4.0,
  ]
}

fn Expansion.is_small(self) -> Bool {
  @nitrogen.is_under(1.0)
    and @per_helium.is_under(1e-3)
    and @per_oxygen.is_under(1e-3)
    and @per_helium_squared.is_under(1e-6)
    and @per_helium_oxygen.is_under(1e-6)
}

fn Expansion.passes_survey(self, isotherm: Isotherm) -> Bool {
  (own, terms) = (@in_fractions(), isotherm.terms())
  @is_small()
    and own.nitrogen.matches(terms[0])
    and own.per_helium.matches(terms[1])
    and own.per_oxygen.matches(terms[2])
    and own.per_helium_squared.matches(terms[3])
    and own.per_helium_oxygen.matches(terms[4])
}

pub spec fn Expansion.matches(self, isotherm: Isotherm) -> Bool {
  opaque
  @passes_survey(isotherm)
}

// A series without its constant term.
spec fn Series.value(self, p: F64) -> F64 {
  opaque
  (((@a4 * p + @a3) * p + @a2) * p + @a1) * p
}

proof fn term_matches(series: Series, curve: Curve, pressure: F64) {
  require series.matches(curve), is_covered(pressure)

  claim series.value(pressure).abs() <= 25.0
  claim (series.value(pressure) - curve.z(pressure)).abs() <= 4e-12

  value_is_the_curves(series, pressure)
  curves_are_near(series.curve(), curve, pressure)
}

proof fn value_is_the_curves(series: Series, pressure: F64) {
  require series.is_under(1.0), is_covered(pressure)

  claim series.value(pressure).abs() <= 25.0 and series.curve().is_under(20.0)
  claim (series.value(pressure) - series.curve().z(pressure)).abs() <= 2e-12

  unfold series.value(pressure)
}

proof fn curves_are_near(a: Curve, b: Curve, pressure: F64) {
  require a.is_under(20.0), b.is_under(20.0), (a - b).is_under(1e-13), is_covered(pressure)

  claim (a.z(pressure) - b.z(pressure)).abs() <= 1.5e-12
}

spec fn Expansion.values(self, pressure: F64) -> [F64; 5] {
  own = @in_fractions()
  [
    own.nitrogen.value(pressure),
    own.per_helium.value(pressure),
    own.per_oxygen.value(pressure),
    own.per_helium_squared.value(pressure),
    own.per_helium_oxygen.value(pressure),
  ]
}

spec fn quadratic(terms: [F64; 5], helium: F64, oxygen: F64) -> F64 {
  opaque
  1.0 + terms[0] + terms[2] * oxygen + (terms[1] + terms[3] * helium + terms[4] * oxygen) * helium
}

spec fn Isobar.terms(self) -> [F64; 5] {
  [
    @nitrogen - 1.0,
    @helium - @nitrogen + @nitrogen_excess * 4.0,
    @oxygen - @nitrogen,
    @nitrogen_excess * -4.0,
    (@oxygen_excess - @nitrogen_excess) * 4.0,
  ]
}

spec fn are_near(a: [F64; 5], b: [F64; 5], tolerance: F64) -> Bool {
  (a[0] - b[0]).abs() <= tolerance
    and (a[1] - b[1]).abs() <= tolerance
    and (a[2] - b[2]).abs() <= tolerance
    and (a[3] - b[3]).abs() <= tolerance
    and (a[4] - b[4]).abs() <= tolerance
}

spec fn Isotherm.term_values(self, pressure: F64) -> [F64; 5] {
  [a, b, c, d, e] = @terms()
  [a.z(pressure), b.z(pressure), c.z(pressure), d.z(pressure), e.z(pressure)]
}

proof fn terms_are_the_isobars(isotherm: Isotherm, pressure: F64) {
  require isotherm.is_small(), is_covered(pressure)

  claim are_near(isotherm.term_values(pressure), isotherm.isobar(pressure).terms(), 3e-12)
}

proof fn values_are_the_terms(model: Expansion, isotherm: Isotherm, pressure: F64) {
  require model.matches(isotherm), is_covered(pressure)

  claim model.is_small() and are_within(model.values(pressure), -25.0, 25.0)
  claim are_near(model.values(pressure), isotherm.term_values(pressure), 4e-12)

  (own, terms) = (model.in_fractions(), isotherm.terms())
  term_matches(own.nitrogen, terms[0], pressure)
  term_matches(own.per_helium, terms[1], pressure)
  term_matches(own.per_oxygen, terms[2], pressure)
  term_matches(own.per_helium_squared, terms[3], pressure)
  term_matches(own.per_helium_oxygen, terms[4], pressure)
}

proof fn series_is_a_quadratic(model: Expansion, helium: F64, oxygen: F64, pressure: F64) {
  require model.is_small(), -1.0 <= helium <= 1020.0, -1.0 <= oxygen <= 1020.0, is_covered(pressure)

  claim model.series(helium, oxygen).is_under(6.0)
  claim (
    model.series(helium, oxygen).z(pressure)
      - quadratic(model.values(pressure), helium * 0.001, oxygen * 0.001)
  ).abs() <= 1e-11

  own = model.in_fractions()
  unfold quadratic(model.values(pressure), helium * 0.001, oxygen * 0.001)
  unfold own.nitrogen.value(pressure)
  unfold own.per_helium.value(pressure)
  unfold own.per_oxygen.value(pressure)
  unfold own.per_helium_squared.value(pressure)
  unfold own.per_helium_oxygen.value(pressure)
}

// Whether parts per thousand are these fractions, to within `gap`.
pub spec fn Gases.has_parts(self, helium: F64, oxygen: F64, gap: F64) -> Bool {
  0.0 <= gap <= 1e-5
    and -1.0 <= helium <= 1020.0
    and -1.0 <= oxygen <= 1020.0
    and (helium * 0.001 - @helium).abs() <= gap
    and (oxygen * 0.001 - @oxygen).abs() <= gap
}

proof fn quadratic_is_the_isobar(
  values: [F64; 5],
  between: [F64; 5],
  isobar: Isobar,
  fractions: Gases,
  helium: F64,
  oxygen: F64,
  gap: F64,
) {
  require isobar.is_bounded(), fractions.is_whole(), fractions.has_parts(helium, oxygen, gap)
  require are_within(values, -25.0, 25.0),
    are_near(values, between, 4e-12),
    are_near(between, isobar.terms(), 3e-12)

  spec (h, o) = (helium * 0.001, oxygen * 0.001)
  claim isobar.z(fractions).abs() <= 10.0
  claim (quadratic(values, h, o) - isobar.z(fractions)).abs() <= 5e-11 + 4.0 * gap

  terms = isobar.terms()
  prove are_near(values, terms, 8e-12)
  quadratics_are_near(values, terms, h, o)
  quadratic_is_steady(terms, h, o, fractions.helium, fractions.oxygen, gap)
  isobar_is_a_quadratic(isobar, fractions)
  steps_add_up(
    quadratic(values, h, o),
    quadratic(terms, h, o),
    quadratic(terms, fractions.helium, fractions.oxygen),
    isobar.z(fractions),
    gap,
  )
}

proof fn steps_add_up(a: F64, b: F64, c: F64, d: F64, gap: F64) {
  require d.abs() <= 10.0, 0.0 <= gap <= 1e-5
  require (a - b).abs() <= 4.5e-11, (b - c).abs() <= 3.9 * gap + 1e-12, (c - d).abs() <= 1e-12

  claim (a - d).abs() <= 5e-11 + 4.0 * gap
}

proof fn quadratics_are_near(a: [F64; 5], b: [F64; 5], helium: F64, oxygen: F64) {
  require are_within(a, -25.0, 25.0),
    are_within(b, -25.0, 25.0),
    are_near(a, b, 8e-12),
    helium.abs() <= 1.03,
    oxygen.abs() <= 1.03

  claim quadratic(a, helium, oxygen).abs() <= 200.0
  claim (quadratic(a, helium, oxygen) - quadratic(b, helium, oxygen)).abs() <= 4.5e-11
}

proof fn quadratic_is_steady(terms: [F64; 5], h: F64, o: F64, helium: F64, oxygen: F64, gap: F64) {
  require terms[0].abs() <= 1.0,
    terms[1].abs() <= 1.1,
    terms[2].abs() <= 0.6,
    terms[3].abs() <= 0.52,
    terms[4].abs() <= 0.52
  require h.abs() <= 1.03, o.abs() <= 1.03, helium.abs() <= 1.03, oxygen.abs() <= 1.03
  require 0.0 <= gap <= 1e-5, (h - helium).abs() <= gap, (o - oxygen).abs() <= gap

  claim quadratic(terms, h, o).abs() <= 200.0 and quadratic(terms, helium, oxygen).abs() <= 200.0
  claim (quadratic(terms, h, o) - quadratic(terms, helium, oxygen)).abs() <= 3.9 * gap + 1e-12
}

proof fn isobar_is_a_quadratic(isobar: Isobar, fractions: Gases) {
  require isobar.is_bounded(), fractions.is_whole()

  claim isobar.z(fractions).abs() <= 10.0
  claim (quadratic(isobar.terms(), fractions.helium, fractions.oxygen) - isobar.z(fractions)).abs()
    <= 1e-12
}

pub proof fn series_is_near_curve(
  model: Expansion,
  isotherm: Isotherm,
  fractions: Gases,
  helium: F64,
  oxygen: F64,
  gap: F64,
  pressure: F64,
) {
  require model.matches(isotherm), isotherm.is_smooth(), is_covered(pressure)
  require fractions.is_whole(), fractions.has_parts(helium, oxygen, gap)

  spec (series, z) = (model.series(helium, oxygen), isotherm.curve(fractions).z(pressure))
  claim series.is_under(6.0) and 0.76 <= z <= 1.34
  claim (series.z(pressure) - z).abs() <= 1e-10 + 4.0 * gap

  (values, isobar) = (model.values(pressure), isotherm.isobar(pressure))
  curve_is_smooth(isotherm, fractions)
  smooth_at(isotherm.curve(fractions), pressure)
  isobar_is_bounded(isotherm, pressure)
  z_mixes(isotherm, fractions, pressure)
  values_are_the_terms(model, isotherm, pressure)
  terms_are_the_isobars(isotherm, pressure)
  series_is_a_quadratic(model, helium, oxygen, pressure)
  quadratic_is_the_isobar(
    values,
    isotherm.term_values(pressure),
    isobar,
    fractions,
    helium,
    oxygen,
    gap,
  )
  three_errors_add_up(
    series.z(pressure),
    quadratic(values, helium * 0.001, oxygen * 0.001),
    isobar.z(fractions),
    z,
    gap,
  )
}

proof fn three_errors_add_up(a: F64, b: F64, c: F64, d: F64, gap: F64) {
  require 0.76 <= d <= 1.34, 0.0 <= gap <= 1e-5
  require (a - b).abs() <= 1e-11, (b - c).abs() <= 5e-11 + 4.0 * gap, (d - c).abs() <= 1e-11

  claim (a - d).abs() <= 1e-10 + 4.0 * gap
}
