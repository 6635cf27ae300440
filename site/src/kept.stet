// The days that New day has ended, and the order that they're in.
import json { Json }
import ./day { Day, DayId }

// A day that was kept later has a higher rank.
pub data KeptDay { key id: DayId, rank: Int, day: Day }

pub KeptDay is Json { is_saved = true }

// The clock ranks a day even if the others haven't been read yet, and they rank it even if the
// clock has been put back.
pub fn KeptDay.after(others: [KeptDay], ended: Day, now: Moment) -> KeptDay {
  claim identical(result.day, ended) and result.id == ended.id
  claim every other in others { other.rank < result.rank }

  KeptDay {
    id: ended.id else panic("a day is given an id before it's kept"),
    rank: max(now.ms(), (others.map(other => other.rank).max() else 0) + 1),
    day: ended,
  }
}

// The kept days, oldest first. A stored day only counts as kept while it isn't today. So the one
// save that changes which day is today also puts a day on the list or takes it off, and can't be
// half done.
pub fn listed(stored: [KeptDay], today: DayId?) -> List<KeptDay> {
  claim is_permutation(result, stored.filter(record => record.id != today))
  claim every at in 1..result.size { result[at - 1].rank <= result[at].rank }

  stored.filter(record => record.id != today).sorted_by(record => record.rank)
}
