// Days and months begin and end in the archive's time zone.
import settings { Given }
import time { Date, YearMonth }
import zone { Zone }

pub fn local_zone() -> Frozen<Zone> { Given<Zone>.get() }

pub fn local_date(at: Moment) -> Date { local_zone().to_local(at).date }

pub fn this_month() -> YearMonth { local_date(Clock.now()).year_month() }
