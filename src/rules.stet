// The office's own rules: what a part day and a full day are, and what each pays.
import json { Json }
import sql { Row }
import ./care { Amount, ProviderKind, Usd }

pub type DayKind = part | full
pub DayKind is Json
pub DayKind is Row

// How a family's contribution is divided among its providers.
pub type Division = proportional | largest_first
pub Division is Json
pub Division is Row

pub data Rates { part_day: Amount, full_day: Amount }
  where part_day <= full_day, "can't pay more for a part day than for a full one"

pub type DayLength = Int where 1 <= it <= 1440

pub data Rules { full_day_minutes: DayLength, center: Rates, home: Rates, division: Division }
pub Rules is Json { is_saved = true }

// `minutes` is all that one provider is paid for, for one child on one date.
pub fn Rules.classify(self, minutes: Int) -> DayKind {
  claim (result == :full) == (minutes >= @full_day_minutes)

  if minutes < @full_day_minutes { :part } else { :full }
}

// The office's price list in cents, for claims. It shares no code with day_price.
pub spec fn listed_price(rules: Rules, provider: ProviderKind, minutes: Int) -> Int {
  is_full = minutes >= rules.full_day_minutes
  if minutes <= 0 { return 0 }
  match provider {
    :center => if is_full { rules.center.full_day.units } else { rules.center.part_day.units }
    :home => if is_full { rules.home.full_day.units } else { rules.home.part_day.units }
  }
}

pub fn Rules.day_price(self, provider: ProviderKind, minutes: Int) -> Amount {
  claim result.units == listed_price(self, provider, minutes)

  if minutes <= 0 { return 0 }
  rates = match provider {
    :center => @center
    :home => @home
  }

  match @classify(minutes) {
    :part => rates.part_day
    :full => rates.full_day
  }
}

pub proof fn more_care_never_pays_less(rules: Rules, provider: ProviderKind, less: Int, more: Int) {
  require less <= more
  claim rules.day_price(provider, less) <= rules.day_price(provider, more)
}
