// Works out how reversing some of one provider's lines changes the money of a family's month.
import sql { Row }
import ./care { ProviderKind, Usd }
import ./contribution
import ./rules { Division, Rules, listed_price }

part reversal_claims

// What a provider has earned from the family's month, and their share of its contribution.
pub data Earner is Row { provider_id: Int, earned: Usd, share: Usd } where 0 <= share <= earned

fn Earner.room(self) -> Usd { @earned - @share }

pub data Change { provider_id: Int, gross: Usd, contribution: Usd }

// `minutes` has what stays paid to one provider, for each child's date.
pub fn price_dates(minutes: [Int], provider: ProviderKind, rules: Rules) -> Usd {
  claim result.units == minutes.sum(each => listed_price(rules, provider, each))

  minutes.sum(each => rules.day_price(provider, each))
}

// The lines are `own`'s, who is left with `still_earned`. `others` are the month's other providers.
pub fn adjust(
  own: Earner,
  still_earned: Usd,
  others: [Earner],
  division: Division,
) -> List<Change> {
  require 0 <= still_earned <= own.earned

  // The lines' provider comes first, and keeps their share as far as they still earn.
  claim result.size > 0 and result[0].provider_id == own.provider_id
  claim own.earned + result[0].gross == still_earned
  claim own.share + result[0].contribution == min(own.share, still_earned)

  // The rest are other providers whose shares rise, within their earnings, oldest account first.
  claim every change in result[1..] {
    any other in others { is_rise_for(other, change) }
  }

  claim every i in 1..result.size {
    every j in 1..i { result[j].provider_id <= result[i].provider_id }
  }

  // The family bears what it did before, as far as the earnings now go.
  spec borne = own.share + others.sum(other => other.share)
  claim borne + result.sum(change => change.contribution)
    == min(borne, still_earned + others.sum(other => other.earned))

  // Reversing pays nobody, and takes back no more than the lines' provider has stopped earning.
  claim every change in result { change.gross - change.contribution <= 0 }
  claim result.sum(change => change.contribution - change.gross) <= own.earned - still_earned

  excess = own.share - min(own.share, still_earned)
  first = Change {
    provider_id: own.provider_id,
    gross: still_earned - own.earned,
    contribution: -excess,
  }

  ranked = others.sorted_by(other => (-other.room().units, other.provider_id))
  rises = spread(excess, ranked, division).filter(change => change.contribution > 0)
  [first] + rises.sorted_by(change => change.provider_id)
}

// `ranked` begins with the provider who has the most room.
fn spread(excess: Usd, ranked: [Earner], division: Division) -> List<Change> {
  proved require excess >= 0, is_ranked(ranked)
  claim result.size == ranked.size
  claim result.sum(change => change.contribution)
    == min(excess, ranked.sum(other => other.earned - other.share))
  claim every i, other in ranked {
    result[i].provider_id == other.provider_id
      and result[i].gross == 0
      and 0 <= result[i].contribution <= other.earned - other.share
  }

  claim is_divided(result, ranked, division)

  shares = contribution.divide(excess.units, ranked.map(other => other.room().units), division)
  List.filled_by(ranked.size, at => Change {
    provider_id: ranked[at].provider_id,
    gross: 0,
    contribution: Usd.units(shares[at]),
  })
}
