// Which of a log's temperature columns belong to which sensor.
import ./grammar

pub const max_columns = 16
const max_name_bytes = 16

// Temperature columns count from 0.
pub type Column = Int where 0 <= it < max_columns
pub type ColumnCount = Int where 1 <= it <= max_columns

// `probes` are the sensor's columns. Without `--sensors`, the log's one sensor has no name.
pub data Sensor { name: Text?, probes: List<Column> }

// The sensors are in order of first appearance. A `-` column is no sensor's probe.
pub data Layout { columns: ColumnCount, sensors: List<Sensor> } where sensors.size > 0

// A log of `MINUTE,TEMPERATURE` lines.
pub fn Layout.plain() -> Layout {
  claim grammar.is_plain(result)

  Layout { columns: 1, sensors: [Sensor { name: none, probes: [0] }] }
}

// Reads the LIST of `--sensors`, such as `edge,-,edge,core`.
pub fn Layout.parse(list: Str) -> Layout? {
  claim (result is not none) == grammar.is_sensor_list(list)
  claim if result is some(layout) { grammar.is_layout_of(list, layout) }

  entries = list.split(',').list()
  columns = try ColumnCount.of(entries.size)
  var sensors = List<Sensor>()
  for column, entry in entries {
    invariant grammar.are_sensors_of(
      list.parts(','),
      grammar.names_in(list.parts(',')[..column]),
      sensors,
    )

    if entry == "-" { continue }
    if not is_name(entry) { return none }
    if entries.find(entry) == column {
      sensors.push(Sensor { name: entry, probes: columns_named(entries, entry) })
    }
  }

  if sensors.is_empty() { return none }
  Layout { columns, sensors }
}

fn is_name(text: [u8]) -> Bool {
  1 <= text.size <= max_name_bytes
    and text[0] != '-'
    and text.all(byte => byte.is_letter() or byte.is_digit() or byte == '-')
}

fn columns_named(entries: [Str], name: Str) -> List<Column> {
  require entries.size <= max_columns
  claim every column in result { column < entries.size and entries[column] == name }
  claim every column, entry in entries {
    if entry == name { result.has(column) }
  }

  var columns = List<Column>()
  for column, entry in entries {
    if entry == name { columns.push(column) }
  }

  columns
}
