// The count of columns, and then each sensor's name and probes.
fn described(list: Str) -> Text? {
  layout = try Layout.parse(list)
  sensors = layout.sensors.map(sensor => "{sensor.name else "?"} {sensor.probes}")
  "{layout.columns}: {sensors.join(", ")}"
}

test "each name is a sensor, in order of first appearance, and case matters" {
  expect described("core") == "1: core [0]"
  expect described("top,Top,7,a-") == "4: top [0], Top [1], 7 [2], a- [3]"
}

test "a repeated name is a backup probe, and a dash is nobody's column" {
  expect described("-,edge,core,-,edge,core,edge") == "7: edge [1, 4, 6], core [2, 5]"
}

test "there may be 16 entries, and 16 characters in a name" {
  expect described("{"-,".repeat(15)}North-edge-09-zZ") == "16: North-edge-09-zZ [15]"
  expect described("{each("-,", "a,").repeat(16)}a") is none
  expect described("a".repeat(17)) is none
}

test "at least one entry is a name" { expect described(each("-", "-,-")) is none }

test "any other entry spoils the list, wherever it is" {
  entry = each("", "-a", "--", "a b", " a", "a_b", "a.b", "é", "a\n", "/", ":", "@", "[", "`", "\{")
  expect described(each("{entry}", "{entry},a", "a,{entry}")) is none
}
