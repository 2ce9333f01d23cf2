// Helpers that the tests share.
import time
import ./drift { MeterTime }

pub fn utc(text: Str) -> Moment { time.parse("{text}Z") else panic("{text} isn't a time") }

pub fn shown(text: Str) -> MeterTime { MeterTime.read(text) else panic("{text} isn't a time") }
