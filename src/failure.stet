// The ways that a run can fail. Each is one line on standard error, and exit code 2.

pub type Failure =
  | missing_option
  | bad_option
  | unreadable
  | unfinished(line_number: Int)
  | malformed(line_number: Int)
  | range(line_number: Int)
  | order(line_number: Int)
  | empty(sensor_name: Text?)
  | unwritable

// What follows `error: `.
pub fn Failure.message(self) -> Text {
  match self {
    :missing_option => "missing-option"
    :bad_option => "bad-option"
    :unreadable => "unreadable"
    :unfinished(line_number) => "unfinished {line_number}"
    :malformed(line_number) => "malformed {line_number}"
    :range(line_number) => "range {line_number}"
    :order(line_number) => "order {line_number}"
    :empty(none) => "empty"
    :empty(some(name)) => "empty {name}"
    :unwritable => "unwritable"
  }
}
