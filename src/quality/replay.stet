// Goes through a farm's days in order, to find where it stood on each.
import ./policy { Day }
import ./standing { Status }
import ./window { Window }

// Returns a status for each day. The first is the day on which the farm joined.
pub fn replay(days: [Day]) -> List<Status> {
  claim result.size == days.size

  var statuses = List<Status>(), status = Status {}, samples = Window()
  for day in days {
    breaches = samples.advance(day)
    status = status.next(day.outcome(), breaches, day.policy)
    statuses.push(status)

    // A reinstated farm's averages start from its run. Otherwise the samples that it was suspended
    // for could have it suspended again, however clean its milk has been since.
    if status.standing == :suspended and status.passing_run == 0 { samples.clear() }
  }

  statuses
}
