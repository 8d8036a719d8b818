// A provider's debt to the office, across all families and months.
import sql { Row }
import ./care { Usd }

// `id` is the provider's. `overpaid` is all the falls in `net` that reversals have made.
pub data Balance is Row { id: Int, overpaid: Usd, recovered: Usd, repaid: Usd }
  where recovered >= 0 and repaid >= 0 and recovered + repaid <= overpaid

pub fn Balance.owed(self) -> Usd { @overpaid - @recovered - @repaid }

// The part of a new payment's `net` that the office keeps.
pub fn Balance.recovery_from(self, net: Usd) -> Usd {
  require net >= 0

  // It takes no more than is owed, and leaves no payment below nothing.
  claim 0 <= result <= net and @recovered + @repaid + result <= @overpaid

  // Nothing is paid out while there's still a debt.
  claim result == net or @recovered + @repaid + result == @overpaid

  min(net, @owed())
}
