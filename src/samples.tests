// Helpers that the tests share.
import time { Date }
import ./schedule { Period }

pub fn date(text: Str) -> Date { Date.parse(text) else panic("a test's date is valid") }

pub fn period(text: Str) -> Period { Period.read(text) else panic("a test's period is valid") }
