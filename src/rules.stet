// The office's own rules: what a part day and a full day are, and what each pays.
import json { Json }
import sql { Row }
import ./care { Amount, ProviderKind, Usd }

pub type DayKind = part | full
pub DayKind is Json
pub DayKind is Row

// How a family's contribution is divided among its providers.
pub type Division = proportional | largest_first
pub Division is Json
pub Division is Row

pub data Rates { part_day: Amount, full_day: Amount }
  where part_day <= full_day, "can't pay more for a part day than for a full one"

pub type DayLength = Int where 1 <= it <= 1440

pub data Rules { full_day_minutes: DayLength, center: Rates, home: Rates, division: Division }
pub Rules is Json { is_saved = true }

// `minutes` is all that one provider is paid for, for one child on one date.
pub fn Rules.classify(self, minutes: Int) -> DayKind {
  claim (result == :full) == (minutes >= @full_day_minutes)

  if minutes < @full_day_minutes { :part } else { :full }
}

pub fn Rules.day_price(self, provider: ProviderKind, minutes: Int) -> Amount {
  if minutes <= 0 { return 0 }
  rates = match provider {
    :center => @center
    :home => @home
  }

  match @classify(minutes) {
    :part => rates.part_day
    :full => rates.full_day
  }
}

pub proof fn more_care_never_pays_less(rules: Rules, provider: ProviderKind, less: Int, more: Int) {
  require less <= more
  claim rules.day_price(provider, less) <= rules.day_price(provider, more)
}
