// The office's own date.
import time { Date }

// Jordan has kept UTC+3 all year since 2022.
const utc_offset = 3h

pub fn today() -> Date { time.date(Clock.now() + utc_offset) }
