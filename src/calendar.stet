// A sighting's date is the one in Kyrgyzstan, whose clocks don't change with the seasons.
import time { Date }

const ahead_of_utc = 6h

pub fn date_at(moment: Moment) -> Date { time.date(moment + ahead_of_utc) }

// Both days are included.
pub data Period { first_day: Date, last_day: Date }
  where first_day <= last_day, "can't end before it starts"

pub fn Period.has(self, date: Date) -> Bool { @first_day <= date <= @last_day }
