// Adds up liters by the standing that they were collected under.
import json { Json }
import ./standing { Standing }

pub data Load { liters: Int, standing: Standing }

pub data Totals is Json { good: Int, warning: Int, suspended: Int, total: Int }

pub fn Totals.of(loads: [Load]) -> Totals {
  claim result.good == loads.filter(load => load.standing == :good).sum(load => load.liters)
  claim result.warning == loads.filter(load => load.standing == :warning).sum(load => load.liters)
  claim result.suspended
    == loads.filter(load => load.standing == :suspended).sum(load => load.liters)

  // No liter is lost or counted twice.
  claim result.total == loads.sum(load => load.liters)
  claim result.good + result.warning + result.suspended == result.total

  var totals = Totals { good: 0, warning: 0, suspended: 0, total: 0 }
  for load in loads {
    totals.total += load.liters
    match load.standing {
      :good => totals.good += load.liters
      :warning => totals.warning += load.liters
      :suspended => totals.suspended += load.liters
    }
  }

  totals
}
