// The words for times and exchanges, which are the same wherever they're shown.
import ./athlete { Seconds }

pub const never_practiced = "never practiced"

pub fn signed(time: Seconds) -> Text {
  if time < 0 { time.text() } else { "+{time}" }
}

expect signed(0) == "+0.00" and signed(0.4) == "+0.40" and signed(-0.09) == "-0.09"
