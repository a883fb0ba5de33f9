// An approved week. It holds its own copy of every figure and rule, and only this module can make
// or change one.
import server/store
import ./compliance { Days, NamedBand, Violation, meets }

pub type Week { pub readonly days: Days, pub readonly bands: List<NamedBand> }
  claim every band in @bands { meets(@days, band) }

pub Week is store.Row
pub Week is Equal

// A week that's read from the disk is checked again, since the claim has to hold for it too.
pub data SavedWeek { days: Days, bands: List<NamedBand> }

pub Week is StandIn {
  fn stand_in(self) -> SavedWeek { SavedWeek { days: @days, bands: @bands } }
  fn from_stand_in(take saved: SavedWeek) -> Week? {
    Week.new(saved.days, saved.bands) catch _ { return none }
  }
}

pub data BrokenRules { violations: List<Violation> }

// Fails with `BrokenRules` unless the days meet every band's rules.
pub fn Week.new(days: Days, bands: [NamedBand]) -> Week {
  claim succeeds == every band in bands { meets(days, band) }
  claim if succeeds {
    identical(result.days, days) and identical(result.bands[..], bands)
  }

  violations = compliance.violations(days, bands)
  if not violations.is_empty() { fail BrokenRules { violations } }
  Week { days, bands }
}
