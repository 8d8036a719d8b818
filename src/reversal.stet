// Works out how reversing some of one provider's lines changes the money of a family's month.
import sql { Row }
import ./care { ProviderKind, Usd }
import ./contribution
import ./rules { Division, Rules }

// What a provider has earned from the family's month, and their share of its contribution.
pub data Earner is Row { provider_id: Int, earned: Usd, share: Usd } where 0 <= share <= earned

fn Earner.room(self) -> Usd { @earned - @share }

pub data Change { provider_id: Int, gross: Usd, contribution: Usd }

// `minutes` has what stays paid to one provider, for each child's date.
pub fn price_dates(minutes: [Int], provider: ProviderKind, rules: Rules) -> Usd {
  minutes.sum(each => rules.day_price(provider, each))
}

// The lines are `own`'s, who is left with `still_earned`. `others` are the month's other providers.
pub fn adjust(
  own: Earner,
  still_earned: Usd,
  others: [Earner],
  division: Division,
) -> List<Change> {
  require 0 <= still_earned <= own.earned

  excess = own.share - min(own.share, still_earned)
  first = Change {
    provider_id: own.provider_id,
    gross: still_earned - own.earned,
    contribution: -excess,
  }

  ranked = others.sorted_by(other => (-other.room().units, other.provider_id))
  rises = spread(excess, ranked, division).filter(change => change.contribution > 0)
  [first] + rises.sorted_by(change => change.provider_id)
}

// `ranked` begins with the provider who has the most room.
fn spread(excess: Usd, ranked: [Earner], division: Division) -> List<Change> {
  shares = contribution.divide(excess.units, ranked.map(other => other.room().units), division)
  List.filled_by(ranked.size, at => Change {
    provider_id: ranked[at].provider_id,
    gross: 0,
    contribution: Usd.units(shares[at]),
  })
}
