// Keeps a list of what recent pings showed from growing with the rate of pings.

const min_interval = 100ms

// Adds the newest entry. The one before it is dropped if it came too soon after the one before
// that.
pub fn add<T>(edit entries: List<T>, take entry: T, time_of: fn(T) -> Moment) {
  if entries.last_items(2) is [kept, last] and time_of(last) - time_of(kept) < min_interval {
    _ = entries.pop()
  }

  entries.push(entry)
}
