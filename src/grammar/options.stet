// What the options' values mean, and which sensors a LIST names.
part of grammar

// The options' values, or none for the wrong form or range. The target is in units (R1).
pub spec fn target_in(text: [u8]) -> Int? {
  if is_whole(text, 6) and 1 <= whole(text) <= 100_000 { 12_000 * whole(text) } else { none }
}

pub spec fn datum_in(text: [u8]) -> Int? {
  if is_temperature(text) and -2000 <= hundredths(text) <= 2000 { hundredths(text) } else { none }
}

pub spec fn max_gap_in(text: [u8]) -> Int? {
  if is_whole(text, 4) and 1 <= whole(text) <= 1440 { whole(text) } else { none }
}

pub spec fn max_spike_in(text: [u8]) -> Int? {
  if is_temperature(text) and 100 <= hundredths(text) <= 10_000 { hundredths(text) } else { none }
}

// 1 to 16 ASCII letters, digits or hyphens, of which the first isn't a hyphen.
pub spec fn is_name(text: [u8]) -> Bool {
  1 <= text.size <= 16
    and text[0] != '-'
    and every byte in text { byte is 'a'..='z' | 'A'..='Z' | '0'..='9' | '-' }
}

// 1 to 16 entries, each `-` or a name, and at least one a name.
pub spec fn is_sensor_list(list: [u8]) -> Bool {
  entries = list.parts(',')
  entries.size <= 16
    and (every entry in entries { entry == "-" or is_name(entry) })
    and any entry in entries { is_name(entry) }
}

// The names among the entries, once each, in order of first appearance.
pub spec fn names_in(entries: [List<u8>]) -> List<List<u8>> {
  entry = entries.last() else return []
  earlier = entries[..entries.size - 1]
  if entry == "-" or earlier.has(entry) { names_in(earlier) } else { names_in(earlier) + [entry] }
}

// LIST is valid, and there's a column for each of its entries, and a sensor for each of its names.
pub spec fn is_layout_of(list: [u8], layout: Layout) -> Bool {
  entries = list.parts(',')
  is_sensor_list(list)
    and layout.columns == entries.size
    and are_sensors_of(entries, names_in(entries), layout.sensors)
}

// The sensors have these names, and their probes are just the columns that have them (R11, R12).
pub spec fn are_sensors_of(entries: [List<u8>], names: [List<u8>], sensors: [Sensor]) -> Bool {
  sensors.size == names.size and every i, sensor in sensors {
    sensor.name is some(name)
      and name == names[i]
      and are_columns_named(entries, name, sensor.probes)
  }
}

spec fn are_columns_named(entries: [List<u8>], name: [u8], probes: [Int]) -> Bool {
  (every probe in probes { 0 <= probe < entries.size and entries[probe] == name })
    and every column, entry in entries {
      if entry == name { probes.has(column) }
    }
}

// Without `--sensors` there's one column, which is that of one sensor with no name.
pub spec fn is_plain(layout: Layout) -> Bool {
  layout.columns == 1
    and layout.sensors.size == 1
    and layout.sensors[0].name is none
    and layout.sensors[0].probes == [0]
}
