// The dates that go by the device's clock, which the rules never read.
import locale
import time { Date }

pub fn today() -> Date { locale.local_date(Clock.now()) else time.date(Clock.now()) }

pub fn likely_anniversary() -> Date { today().plus_months(5) else today() }
