// Deadlines go by the employer's own time zone, which main reads.
import settings
import time { Date }
import zone { Zone }

pub fn today() -> Date { settings.Given<Zone>.get().to_local(Clock.now()).date }
