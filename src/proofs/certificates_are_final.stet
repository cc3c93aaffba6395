// Proves that a sensor's later readings don't change its certificate, even if they make a spike.
import ../maturity { Datum, Log, MaxGap, Minute, Reading, Readings, Target, assess }
import ../spikes { MaxSpike, counted_readings }
import ../terms { kept_among_first, maturity_at_minute, maturity_at_reading, settled_count }

pub spec fn is_start_of<T: Exact>(start: [T], all: [T]) -> Bool {
  start.size <= all.size and all[..start.size] == start
}

pub proof fn certificate_is_final(
  target: Target,
  datum: Datum,
  max_gap: MaxGap,
  max_spike: MaxSpike?,
  part: Log,
  whole: Log,
) {
  require is_start_of(part.readings, whole.readings)
  require part.last_minute <= whole.last_minute
  require if part.readings.size < whole.readings.size { part.last_minute < whole.last_minute }

  spec of_part = spikes.assess(target, datum, max_gap, max_spike, part)
  spec of_whole = spikes.assess(target, datum, max_gap, max_spike, whole)
  claim if of_part.status is :certified(_) { of_part == of_whole }

  if max_spike is some(limit) {
    settled = settled_count(part, limit)

    // No later reading can leave out one that counts already.
    kept_stay(part.readings, whole.readings, limit, settled)
    kept_grow(whole.readings, limit, settled, settled_count(whole, limit))

    start = counted_readings(part, limit)
    all = counted_readings(whole, limit)
    certificate_stays(target, datum, max_gap, start, part.last_minute, all, whole.last_minute)
  } else {
    certificate_stays(
      target, datum, max_gap, part.readings, part.last_minute, whole.readings, whole.last_minute,
    )
  }
}

// Later readings add nothing to any earlier maturity.
pub proof fn certificate_stays(
  target: Target,
  datum: Datum,
  max_gap: MaxGap,
  start: Readings,
  start_ends: Minute,
  all: Readings,
  all_ends: Minute,
) {
  require is_start_of(start, all)

  spec of_start = assess(target, datum, max_gap, start, start_ends)
  spec of_all = assess(target, datum, max_gap, all, all_ends)
  claim if of_start.status is :certified(_) { of_start == of_all }

  reading_sums_stay(start, all, datum)
  minute_sums_stay(start, all, datum)
}

proof fn kept_stay(start: [Reading], readings: [Reading], max_spike: Int, n: Int) {
  require is_start_of(start, readings), 0 <= n <= start.size
  require n < start.size or not terms.is_spike(readings, max_spike, n - 1)
  decreases n
  claim kept_among_first(start, max_spike, n) == kept_among_first(readings, max_spike, n)

  if n > 0 { kept_stay(start, readings, max_spike, n - 1) }
}

pub proof fn kept_grow(readings: [Reading], max_spike: Int, n: Int, more: Int) {
  require 0 <= n <= more <= readings.size
  decreases more
  claim is_start_of(
    kept_among_first(readings, max_spike, n),
    kept_among_first(readings, max_spike, more),
  )

  if n < more { kept_grow(readings, max_spike, n, more - 1) }
}

proof fn reading_sums_stay(start: [Reading], readings: [Reading], datum: Int) {
  require is_start_of(start, readings)
  claim every n in 0..start.size {
    maturity_at_reading(start, datum, n) == maturity_at_reading(readings, datum, n)
  }
}

proof fn minute_sums_stay(start: Readings, readings: Readings, datum: Int) {
  require is_start_of(start, readings)
  claim every minute in 0..=start[start.size - 1].minute {
    maturity_at_minute(start, datum, minute) == maturity_at_minute(readings, datum, minute)
  }
}
