// The time at which an alert ends.
import time

// An expiry as a request gives it. A plain Moment would also take text that RFC 3339 doesn't.
pub data Expiry { at: Moment }

pub Expiry is Shown {
  fn text(self) -> Text { time.format(@at) }
}

pub Expiry is FromText {
  misfit = "must be an RFC 3339 time, with Z or an offset"
  fn read(text: Str) -> Expiry? {
    // The library allows an offset of +hh or +hhmm.
    if not text.lower_ascii().ends_with("z") and text.get(text.size - 3) != ':' { return none }
    Expiry { at: try time.parse(text) }
  }
}

pub fn has_come(expires_at: Moment?, now: Moment) -> Bool { expires_at is some(at) and at <= now }
