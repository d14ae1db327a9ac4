// Helpers that the other tests share.
import time

pub fn moment(text: Str) -> Moment { time.parse(text) else panic("not a time") }
