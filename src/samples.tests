// Random runs from anywhere within the spec's Limits, with numbers in every spelling that it
// allows.
import random { Rng }
import ./model { Entry, Settings }

// `arguments` spells `settings`, and `lines` spells `entries`.
pub data Sample { settings: Settings, entries: List<Entry>, arguments: Text, lines: List<Text> }

// Leans toward both ends of the range, at every scale.
fn number_in(edit rng: Rng, low: Int, high: Int) -> Int {
  offset = rng.between(0, (high - low) >> rng.below(20))
  match rng.below(3) {
    0 => low + offset
    1 => high - offset
    else => rng.between(low, high)
  }
}

fn whole_text(edit rng: Rng, number: Int, max_digits: Int) -> Text {
  number.zero_pad(rng.between(1, max_digits))
}

fn temperature_text(edit rng: Rng, hundredths: Int) -> Text {
  sign = if hundredths < 0 or (hundredths == 0 and rng.chance(0.5)) { "-" } else { "" }
  degrees = whole_text(edit rng, hundredths.abs() / 100, 3)
  fraction = hundredths.abs() % 100
  if fraction == 0 and rng.chance(0.5) { return "{sign}{degrees}" }
  if fraction % 10 == 0 and rng.chance(0.5) { return "{sign}{degrees}.{fraction / 10}" }
  "{sign}{degrees}.{fraction.zero_pad(2)}"
}

fn entries_for(edit rng: Rng, max_gap: Int) -> List<Entry> {
  // Each log has its own band of temperatures, and its own share of gaps and missed readings.
  coldest = number_in(edit rng, -5000, 12_000)
  trouble = [0.0, 0.0, 0.02, 0.3][rng.below(4)]
  var entries = List<Entry>(), minute = number_in(edit rng, 0, 1_000_000)
  for _ in 0..number_in(edit rng, 0, 60) {
    if minute > 1_000_000 { break }
    precision = [1, 10, 100][rng.below(3)]
    temperature = number_in(edit rng, coldest, 12_000) / precision * precision
    entries.push((minute, if rng.chance(trouble) { none } else { temperature }))
    minute += number_in(edit rng, 1, max_gap)
    if rng.chance(trouble) { minute += number_in(edit rng, 1, 500_000) }
  }

  entries
}

pub fn valid(edit rng: Rng) -> Sample {
  settings = Settings {
    target: number_in(edit rng, 1, 100_000),
    datum: number_in(edit rng, -2000, 2000),
    max_gap: number_in(edit rng, 1, 1440),
  }

  var options: List<Text> = [
    "--target {whole_text(edit rng, settings.target, 6)}",
    "--datum {temperature_text(edit rng, settings.datum)}",
    "--max-gap {whole_text(edit rng, settings.max_gap, 4)}",
  ]
  rng.shuffle(edit options)

  entries = entries_for(edit rng, settings.max_gap)
  var lines = List<Text>()
  for (minute, measured) in entries {
    temperature = if measured is some(value) { temperature_text(edit rng, value) } else { "" }
    lines.push("{whole_text(edit rng, minute, 7)},{temperature}")
  }

  Sample { settings, entries, arguments: options.join(" "), lines }
}
