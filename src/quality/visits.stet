// Decides which of a route's farms the tanker visits.
import json { Json }
import ./standing { Standing }

// A farm on one day's route. It has no standing if it hasn't joined yet.
pub data Stop { farm_id: Int, name: Text, standing: Standing?, is_dry: Bool, is_held: Bool }
pub Stop is Json { writes_null = true }

// Returns the stops to visit and those to skip, each in driving order.
pub fn divide(stops: [Stop]) -> (List<Stop>, List<Stop>) {
  claim every stop in result.0 {
    stop.standing != :suspended and not stop.is_dry and not stop.is_held
  }

  // No other farm is left with its milk.
  claim result.0 == stops.filter(
    stop => (stop.standing == :good or stop.standing == :warning)
      and not stop.is_dry
      and not stop.is_held
  )
  claim is_permutation(result.0 + result.1, stops)

  (stops.filter(stop => stop.is_visited()), stops.filter(stop => not stop.is_visited()))
}

fn Stop.is_visited(self) -> Bool {
  @standing is some(:good | :warning) and not @is_dry and not @is_held
}
