// Dates are what's stored and sent. The rules count in days.
import time { Date, YearMonth }

// The number of days since 1970 began.
pub type Day = Int

// A date or a month that a caller may give. Others are surely typing mistakes.
pub type NearDate = Date where 1900 <= it.year <= 2199, "must be in the years 1900 to 2199"
pub type NearMonth = YearMonth where 1900 <= it.year <= 2199, "must be in the years 1900 to 2199"

// Everything that's ever recorded takes effect between these two days.
pub const dawn: Day = Date { year: 1800, month: 1, day: 1 }.day_number()
pub const end_of_time: Day = Date { year: 9999, month: 1, day: 1 }.day_number()
