// The device's clock, from which a day gets its date and each stop its time of leaving.
import locale
import time
import ./day { LocalTime }

pub fn now() -> LocalTime {
  moment = Clock.now()
  local = moment + (locale.utc_offset(moment) else 0s)
  LocalTime { date: time.date(local), time: time.time_of_day(local) }
}
