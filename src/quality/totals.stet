// Adds up liters by the standing that they were collected under.
import json { Json }
import ./standing { Standing }

// One pickup's liters, and the standing that they count under.
pub data Amount { liters: Int, standing: Standing }

pub data Totals is Json { good: Int, warning: Int, suspended: Int, total: Int }

pub fn Totals.of(amounts: [Amount]) -> Totals {
  claim result.good
    == amounts.filter(amount => amount.standing == :good).sum(amount => amount.liters)
  claim result.warning
    == amounts.filter(amount => amount.standing == :warning).sum(amount => amount.liters)
  claim result.suspended
    == amounts.filter(amount => amount.standing == :suspended).sum(amount => amount.liters)

  // No liter is lost or counted twice.
  claim result.total == amounts.sum(amount => amount.liters)
  claim result.good + result.warning + result.suspended == result.total

  var totals = Totals { good: 0, warning: 0, suspended: 0, total: 0 }
  for amount in amounts {
    totals.total += amount.liters
    match amount.standing {
      :good => totals.good += amount.liters
      :warning => totals.warning += amount.liters
      :suspended => totals.suspended += amount.liters
    }
  }

  totals
}
