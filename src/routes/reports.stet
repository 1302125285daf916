// Limits on what an agent reports in one request.
import error
import server/http

// This leaves room for 1,000 moves between the longest paths.
pub const options = http.Options { max_body: 10 << 20, cpu: 10s }

pub const max_items = 1000

// The work grows with the paths' depth, and other writers wait for it.
const max_names = 50_000

pub fn check_depth(name_count: Int) {
  if name_count > max_names {
    fail error.new(413, "the paths have over {max_names} parts in all, so send fewer at once")
  }
}

const max_clock_skew = 5m

// A time in the future would make every true event before it stale.
pub fn check_time(at: Moment, now: Moment) {
  is_plausible = Moment.epoch() <= at <= now + max_clock_skew
  error.check(is_plausible, "the time {at} is in the future or before 1970", code: "bad_time")
}
