// Days begin and end in the archive's time zone.
import settings { Given }
import time { Date }
import zone { Zone }

pub fn local_date(at: Moment) -> Date { Given<Zone>.get().to_local(at).date }
