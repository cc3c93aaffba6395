// Proves that a sensor's later readings don't change its certificate, even if they make a spike.
import ../maturity { Datum, Log, MaxGap, Minute, Reading, Readings, Target, assess }
import ../spikes { MaxSpike, without_spikes }
import ../terms { kept_among_first, maturity_at_minute, maturity_at_reading, may_become_spike }

pub spec fn is_start_of<T: Exact>(start: [T], all: [T]) -> Bool {
  start.size <= all.size and all[..start.size] == start
}

pub proof fn certificate_is_final(
  target: Target,
  datum: Datum,
  max_gap: MaxGap,
  max_spike: MaxSpike?,
  part: Log,
  whole: Log,
) {
  require is_start_of(part.readings, whole.readings)
  require part.last_minute <= whole.last_minute
  require if part.readings.size < whole.readings.size { part.last_minute < whole.last_minute }

  spec of_part = spikes.assess(target, datum, max_gap, max_spike, part)
  spec of_whole = spikes.assess(target, datum, max_gap, max_spike, whole)
  claim if of_part.status is :certified(_) { of_part == of_whole }

  if max_spike is some(limit) {
    // These are the part's readings that nothing later can leave out.
    kept = without_spikes(part.readings, limit)
    is_held = may_become_spike(part.readings, limit, part.last_minute)
    settled: Readings = if is_held { kept[..kept.size - 1] } else { kept }
    count = if is_held { part.readings.size - 1 } else { part.readings.size }
    kept_stay(part.readings, whole.readings, limit, count)

    all = without_spikes(whole.readings, limit)
    kept_grow(whole.readings, limit, count, whole.readings.size)
    certificate_stays(target, datum, max_gap, settled, part.last_minute, all, whole.last_minute)
    if may_become_spike(whole.readings, limit, whole.last_minute) {
      certificate_stays(
        target,
        datum,
        max_gap,
        settled,
        part.last_minute,
        all[..all.size - 1],
        whole.last_minute,
      )
    }
  } else {
    certificate_stays(
      target, datum, max_gap, part.readings, part.last_minute, whole.readings, whole.last_minute,
    )
  }
}

// Later readings add nothing to any earlier maturity.
pub proof fn certificate_stays(
  target: Target,
  datum: Datum,
  max_gap: MaxGap,
  start: Readings,
  start_ends: Minute,
  all: Readings,
  all_ends: Minute,
) {
  require is_start_of(start, all)

  spec of_start = assess(target, datum, max_gap, start, start_ends)
  spec of_all = assess(target, datum, max_gap, all, all_ends)
  claim if of_start.status is :certified(_) { of_start == of_all }

  reading_sums_stay(start, all, datum)
  minute_sums_stay(start, all, datum)
}

proof fn kept_stay(start: [Reading], readings: [Reading], max_spike: Int, n: Int) {
  require is_start_of(start, readings), 0 <= n <= start.size
  require n < start.size or not terms.is_spike(readings, max_spike, n - 1)
  decreases n
  claim kept_among_first(start, max_spike, n) == kept_among_first(readings, max_spike, n)

  if n > 0 { kept_stay(start, readings, max_spike, n - 1) }
}

pub proof fn kept_grow(readings: [Reading], max_spike: Int, n: Int, more: Int) {
  require 0 <= n <= more <= readings.size
  decreases more
  claim is_start_of(
    kept_among_first(readings, max_spike, n),
    kept_among_first(readings, max_spike, more),
  )

  if n < more { kept_grow(readings, max_spike, n, more - 1) }
}

proof fn reading_sums_stay(start: [Reading], readings: [Reading], datum: Int) {
  require is_start_of(start, readings)
  claim every n in 0..start.size {
    maturity_at_reading(start, datum, n) == maturity_at_reading(readings, datum, n)
  }
}

proof fn minute_sums_stay(start: Readings, readings: Readings, datum: Int) {
  require is_start_of(start, readings)
  claim every minute in 0..=start[start.size - 1].minute {
    maturity_at_minute(start, datum, minute) == maturity_at_minute(readings, datum, minute)
  }
}
