// When an approved week may change, and what a refusal has to say, for the claims to use. None of
// this is built, and it calls none of the code that it judges. `current` is always the stored
// bands.
part of approved

// The bands that have been added or edited since the week was approved.
pub spec fn newer_bands_of(week: Week, current: [NamedBand]) -> [NamedBand] {
  current.filter(band => not week.bands.has(band))
}

// A swap or a replacement may leave these days. `as_drafted` is the same days with today's recipes.
pub spec fn may_serve(week: Week, days: [Day], as_drafted: [Day], current: [NamedBand]) -> Bool {
  (every band in week.bands { meets(days, band) })
    and every band in newer_bands_of(week, current) { meets(as_drafted, band) }
}

pub spec fn explains_not_served(
  broken: BrokenRules,
  week: Week,
  days: [Day],
  as_drafted: [Day],
  current: [NamedBand],
) -> Bool {
  explains(broken.violations, days, week.bands)
    and explains(broken.newer, as_drafted, newer_bands_of(week, current))
}

// A cancellation may leave these days. `before` and `after` are the week's days and these, with
// today's recipes.
pub spec fn may_cancel(
  week: Week,
  days: [Day],
  before: [Day],
  after: [Day],
  current: [NamedBand],
) -> Bool {
  (every band in week.bands { meets(days, band) })
    and every band in newer_bands_of(week, current) { still_meets(before, after, band) }
}

pub spec fn explains_not_cancelled(
  broken: BrokenRules,
  week: Week,
  days: [Day],
  before: [Day],
  after: [Day],
  current: [NamedBand],
) -> Bool {
  explains(broken.violations, days, week.bands)
    and explains_caused(broken.newer, before, after, newer_bands_of(week, current))
}

// Each reason is true, and no broken rule is left out.
pub spec fn explains(reasons: [Violation], days: [Day], bands: [NamedBand]) -> Bool {
  (every reason in reasons {
    any band in bands { is_accurate(reason, days, band) }
  }) and every band in bands { names_all(reasons, days, band) }
}

// The same, for just the violations that a change causes.
spec fn explains_caused(
  reasons: [Violation],
  before: [Day],
  after: [Day],
  bands: [NamedBand],
) -> Bool {
  (every reason in reasons {
    any band in bands { is_caused(reason, before, after, band) }
  }) and every band in bands { names_all_caused(reasons, before, after, band) }
}
