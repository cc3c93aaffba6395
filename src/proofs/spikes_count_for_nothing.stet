// Proves P11 and P13, which compare two runs whose logs differ only in how hot their spikes or
// their held readings are.
import ../maturity { Datum, Log, MaxGap, Reading, Target }
import ../spikes { MaxSpike }
import ../terms { is_spike, kept_among_first, is_last_held }

// Each reading is the same in both, or is a spike in both.
spec fn differ_only_in_spikes(one: [Reading], other: [Reading], max_spike: Int) -> Bool {
  one.size == other.size and every i in 0..one.size {
    one[i] == other[i] or (is_spike(one, max_spike, i) and is_spike(other, max_spike, i))
  }
}

spec fn differ_only_in_last_temperature(one: [Reading], other: [Reading]) -> Bool {
  one.size == other.size and every i in 0..one.size {
    if i < one.size - 1 { one[i] == other[i] } else { one[i].minute == other[i].minute }
  }
}

// The harm: no change to a spike's temperature changes a maturity, a strike minute or an estimate.
pub proof fn counts_for_nothing(
  target: Target,
  datum: Datum,
  max_gap: MaxGap,
  max_spike: MaxSpike,
  one: Log,
  other: Log,
) {
  require differ_only_in_spikes(one.readings, other.readings, max_spike)
  require one.last_minute == other.last_minute
  claim spikes.assess(target, datum, max_gap, max_spike, one)
    == spikes.assess(target, datum, max_gap, max_spike, other)

  same_are_kept(one.readings, other.readings, max_spike, one.readings.size)
}

// The harm: nor does any change to a held reading's temperature.
pub proof fn held_counts_for_nothing(
  target: Target,
  datum: Datum,
  max_gap: MaxGap,
  max_spike: MaxSpike,
  one: Log,
  other: Log,
) {
  require differ_only_in_last_temperature(one.readings, other.readings)
  require one.last_minute == other.last_minute
  require is_last_held(one, max_spike), is_last_held(other, max_spike)
  claim spikes.assess(target, datum, max_gap, max_spike, one)
    == spikes.assess(target, datum, max_gap, max_spike, other)

  same_are_kept(one.readings, other.readings, max_spike, one.readings.size - 1)
}

proof fn same_are_kept(one: [Reading], other: [Reading], max_spike: MaxSpike, n: Int) {
  require 0 <= n <= one.size, one.size == other.size
  require every i in 0..n {
    is_spike(one, max_spike, i) == is_spike(other, max_spike, i)
      and (is_spike(one, max_spike, i) or one[i] == other[i])
  }

  decreases n
  claim kept_among_first(one, max_spike, n) == kept_among_first(other, max_spike, n)

  if n > 0 { same_are_kept(one, other, max_spike, n - 1) }
}
