// What it means for a claim to be true of the spirit in a bottle. Only claims use these terms.
//
// A drop is the list of stays that some spirit made, from where it entered the records. A solera
// has too many to list, so the code makes passes over lots, and is proved to agree with this.
import time { Date }
import ./calendar
import ./trail { Origin, Vessel }

// A stay lasts until the drop's next one begins. A top-up begins a new one in the same container.
pub spec data Stay {
  container: Text,
  vessel: Vessel,
  step: Int,     // the step of the records that began it
  filling: Int,  // the step that first put something in since the container was last emptied
  since: Date,
  new_make: Origin?,  // what that step put in, if it was a fill
  has_gap: Bool,
}

// Spirit enters the records by a fill, and anything could have entered at a gap.
pub spec fn Stay.is_start(self) -> Bool { @new_make is not none or @has_gap }

pub spec fn Stay.days_until(self, next: Stay) -> Int {
  if @vessel is :cask(_) { calendar.days_of_age(@since, next.since) } else { 0 }
}

// A drop's age as its last stay begins.
pub spec fn days_in_casks(drop: [Stay]) -> Int {
  claim result >= 0

  [.., stay, next] = drop else return 0
  days_in_casks(drop[..drop.size - 1]) + stay.days_until(next)
}
