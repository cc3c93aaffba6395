// Proves P12, which compares two runs on one log: one with `--max-spike`, and one without.
import ../maturity { Datum, Log, MaxGap, Minute, Reading, Readings, Target }
import ../pour
import ../spikes { MaxSpike, counted_readings, without_spikes }
import ../terms { is_spike, kept_among_first, maturity_at_minute, rate, rate_during }
import ./certificates_are_final { certificate_stays, kept_grow }

// The harm: a pour that's certified with the option is certified without it, and no later.
pub proof fn pour_is_never_sooner(
  target: Target,
  datum: Datum,
  max_gap: MaxGap,
  max_spike: MaxSpike,
  logs: [Log],
) {
  require logs.size > 0

  spec with_option = pour.assess(target, datum, max_gap, max_spike, logs)
  spec plain = pour.assess(target, datum, max_gap, none, logs)
  claim if with_option.overall.status is :certified(strike) {
    plain.overall.status is :certified(plain_strike) and plain_strike <= strike
  }

  prove every i in 0..logs.size {
    if with_option.sensors[i].status is :certified(strike) {
      plain.sensors[i].status is :certified(plain_strike) and plain_strike <= strike
    }
  } by {
    sensor_is_never_sooner(target, datum, max_gap, max_spike, logs[i])
  }
}

// A sensor's certificate is that of its readings without their spikes, and all of its readings
// earn one that's no later.
pub proof fn sensor_is_never_sooner(
  target: Target,
  datum: Datum,
  max_gap: MaxGap,
  max_spike: MaxSpike,
  log: Log,
) {
  spec kept = without_spikes(log.readings, max_spike)
  spec with_option = spikes.assess(target, datum, max_gap, max_spike, log)
  spec plain = maturity.assess(target, datum, max_gap, log.readings, log.last_minute)
  claim if with_option.status is :certified(strike) {
    with_option == maturity.assess(target, datum, max_gap, kept, log.last_minute)
      and plain.status is :certified(plain_strike)
      and plain_strike <= strike
  }

  // Putting a held reading back is like adding a later one.
  counted = counted_readings(log, max_spike)
  certificate_stays(target, datum, max_gap, counted, log.last_minute, kept, log.last_minute)

  kept_are_colder(log.readings, kept, max_spike)
  colder_is_never_sooner(target, datum, max_gap, log.readings, kept, log.last_minute)
}

// Interval i of `all` lies within interval j of `kept`, which is no warmer.
spec fn is_within(all: [Reading], i: Int, kept: [Reading], j: Int) -> Bool {
  0 <= i < all.size - 1
    and 0 <= j < kept.size - 1
    and kept[j].minute <= all[i].minute
    and all[i + 1].minute <= kept[j + 1].minute
    and kept[j].temperature + kept[j + 1].temperature <= all[i].temperature + all[i + 1].temperature
}

// `kept` spans the same minutes as `all`, with intervals that are no shorter and no warmer.
spec fn is_colder(all: Readings, kept: Readings) -> Bool {
  kept[0] == all[0] and kept[kept.size - 1] == all[all.size - 1] and every i in 0..all.size - 1 {
    any j in 0..kept.size - 1 { is_within(all, i, kept, j) }
  }
}

// Two spikes are never next to each other, and each is warmer than the neighbour that replaces it.
proof fn kept_are_colder(all: Readings, kept: Readings, max_spike: MaxSpike) {
  require kept == kept_among_first(all, max_spike, all.size)
  claim is_colder(all, kept)

  kept_grow(all, max_spike, 1, all.size)
  prove every i in 0..all.size - 1 {
    any j in 0..kept.size - 1 { is_within(all, i, kept, j) }
  } by {
    interval_is_kept(all, kept, max_spike, i)
  }
}

proof fn interval_is_kept(all: Readings, kept: Readings, max_spike: MaxSpike, i: Int) {
  require kept == kept_among_first(all, max_spike, all.size), 0 <= i < all.size - 1
  claim is_within(all, i, kept, kept_among_first(all, max_spike, i + 1).size - 1)

  // An end of the interval that's a spike gives way to the reading beyond it.
  from = if is_spike(all, max_spike, i) { i - 1 } else { i }
  to = if is_spike(all, max_spike, i + 1) { i + 2 } else { i + 1 }
  j = kept_among_first(all, max_spike, from).size

  // Later readings only add to those that are kept, so these two stay side by side.
  kept_grow(all, max_spike, to + 1, all.size)

  // They're the ends of the interval that holds it.
  prove kept[j] == all[from] and kept[j + 1] == all[to]
}

proof fn colder_is_never_sooner(
  target: Target,
  datum: Datum,
  max_gap: MaxGap,
  all: Readings,
  kept: Readings,
  last_minute: Minute,
) {
  require is_colder(all, kept)

  spec of_kept = maturity.assess(target, datum, max_gap, kept, last_minute)
  spec of_all = maturity.assess(target, datum, max_gap, all, last_minute)
  claim if of_kept.status is :certified(strike) {
    of_all.status is :certified(sooner) and sooner <= strike
  }

  if of_kept.status is :certified(strike) {
    colder_is_less_mature(all, kept, datum, strike)
    i = interval_at(all, strike - 1)
    terms.sums_agree(all, datum, i, strike)
    prove terms.is_unbroken_to(all, max_gap, i + 1)
  }
}

proof fn colder_is_less_mature(all: Readings, kept: Readings, datum: Int, minute: Int) {
  require is_colder(all, kept), minute <= all[all.size - 1].minute
  decreases minute
  claim maturity_at_minute(kept, datum, minute) <= maturity_at_minute(all, datum, minute)

  if minute <= all[0].minute {
    terms.starts_at_zero(kept, datum, minute)
    terms.starts_at_zero(all, datum, minute)
  } else {
    colder_is_less_mature(all, kept, datum, minute - 1)
    i = interval_at(all, minute - 1)
    rate_is_intervals(all, datum, minute - 1)
    rate_is_intervals(kept, datum, minute - 1)
    prove any j in 0..kept.size - 1 { is_within(all, i, kept, j) }
  }
}

proof fn rate_is_intervals(readings: Readings, datum: Int, minute: Int) {
  claim every i in 0..readings.size - 1 {
    if readings[i].minute <= minute < readings[i + 1].minute {
      rate_during(readings, datum, minute) == rate(readings, datum, i)
    }
  }
}

// The interval that holds the time from `minute` to the next.
spec fn interval_at(readings: [Reading], minute: Int) -> Int {
  require readings.size > 0, readings[0].minute <= minute < readings[readings.size - 1].minute
  decreases readings.size
  claim 0 <= result < readings.size - 1
  claim readings[result].minute <= minute < readings[result + 1].minute

  last = readings.size - 2
  if readings[last].minute <= minute { last } else { interval_at(readings[..last + 1], minute) }
}
