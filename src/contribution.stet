// Divides a family's contribution among the providers who are being paid. Amounts are in cents.
import ./rules { Division }

// `earned` has each provider's earnings, largest first, and the result has each one's share.
pub fn divide(due: Int, earned: [Int], division: Division) -> List<Int> {
  require due >= 0, earned.all(cents => cents >= 0)
  claim result.size == earned.size
  claim result.sum() == min(due, earned.sum())
  claim every i in 0..earned.size { 0 <= result[i] <= earned[i] }
  claim every i in 0..earned.size {
    match division {
      :proportional => is_in_proportion(result[i], result.sum(), earned[i], earned.sum())
      :largest_first => result[i] == 0 or every j in 0..i { result[j] == earned[j] }
    }
  }

  match division {
    :proportional => in_proportion(min(due, earned.sum()), earned)
    :largest_first => in_order(due, earned)
  }
}

// The share is less than a cent from the exact proportion of `due`.
pub spec fn is_in_proportion(share: Int, due: Int, earned: Int, all_earned: Int) -> Bool {
  due == 0 or (share - 1) * all_earned < due * earned < (share + 1) * all_earned
}

// The fraction of a cent that one share drops is carried into the next, so none is lost.
fn in_proportion(due: Int, earned: [Int]) -> List<Int> {
  proved require 0 <= due <= earned.sum(), earned.all(cents => cents >= 0)
  claim result.size == earned.size and result.sum() == due
  claim every i in 0..earned.size { 0 <= result[i] <= earned[i] }
  claim every i in 0..earned.size { is_in_proportion(result[i], due, earned[i], earned.sum()) }

  if due == 0 { return List.filled(earned.size, 0) }

  total = earned.sum()
  var shares = List<Int>(), carry: i128 = 0
  for at, cents in earned {
    invariant 0 <= carry < total and shares.sum() * total + carry == due * earned[..at].sum()

    owed = i128(due) * cents + carry
    shares.push(Int(owed / total))
    carry = owed % total
  }

  shares
}

fn in_order(due: Int, earned: [Int]) -> List<Int> {
  proved require due >= 0, earned.all(cents => cents >= 0)
  claim result.size == earned.size and result.sum() == min(due, earned.sum())
  claim every i in 0..earned.size { result[i] == min(earned[i], max(due - earned[..i].sum(), 0)) }

  var shares = List<Int>(), left = due
  for at, cents in earned {
    invariant left == max(due - earned[..at].sum(), 0) and shares.sum() == due - left

    share = min(left, cents)
    shares.push(share)
    left -= share
  }

  shares
}
