// The terms that settle's claims use. They share no code with it, so that one slip can't change
// both.
part of settlement

// `a` earned more, or as much and has the older account.
spec fn outranks(a: Payment, b: Payment) -> Bool {
  a.gross > b.gross or (a.gross == b.gross and a.provider_id < b.provider_id)
}

spec fn is_ranked(payments: [Payment]) -> Bool {
  every i in 0..payments.size {
    every j in 0..i { not outranks(payments[i], payments[j]) }
  }
}

// What's deducted is divided as the office chose.
spec fn is_divided(payments: [Payment], division: Division) -> Bool {
  deducted = payments.sum(payment => payment.contribution.units)
  earned = payments.sum(payment => payment.gross.units)
  every payment in payments {
    match division {
      :proportional => contribution.is_in_proportion(
        payment.contribution.units, deducted, payment.gross.units, earned,
      )
      :largest_first => payment.contribution == 0 or every other in payments {
        if outranks(other, payment) { other.contribution == other.gross }
      }
    }
  }
}
