// Dates are what's stored and sent. The rules count in days.
import time { Date, YearMonth }

// The number of days since 1970 began.
pub type Day = Int

// A date that a caller may give. Others are surely typing mistakes.
pub type NearDate = Date where 1900 <= it.year <= 2199, "must be in the years 1900 to 2199"
