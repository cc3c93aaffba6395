// Two ways for a test to run the real main.
//
// Most tests call `run_command` inside `with_tool`, which starts main on a simulated machine, as a
// shell would. `run_main` and `run_on_input` call main directly instead. That lets a test give it
// input that breaks, which the simulated machine can't do. It's also much cheaper, so it suits a
// test that makes a run for each byte, line or sensor of a log.
import system { FakeEnv, FakeStdin, FakeStdout }
import server/scenarios { CommandResult, run_command }
import ./main
import ./samples { Sample, log_of }

pub const usual = "--target 30 --datum 0 --max-gap 60"

pub fn with_tool(scene: fn()) { scenarios.run(main.main, autostart: false, scene) }

pub fn run_sample(sample: Sample) -> CommandResult {
  run_command(sample.arguments(), log_of(sample.lines))
}

shared type FakeStderr { written: List<u8> = [] }

FakeStderr is Stderr {
  fn write(edit self, bytes: [u8]) -> Stderr.write {
    @written.extend(bytes)
    :done
  }
}

// Runs main on the caller's standard input and disk.
pub fn run_main(arguments: Str) -> CommandResult {
  var env = FakeEnv.new(), stdout = FakeStdout.new(), stderr = FakeStderr {}
  env.arguments = arguments.words().map(word => copy word)
  exit_code = with Env = take env, Stdout = edit stdout, Stderr = edit stderr { main.main() }
  CommandResult { exit_code, stdout: stdout.out.utf8_lossy(), stderr: stderr.written.utf8_lossy() }
}

pub fn run_on_input(arguments: Str, log: [u8]) -> CommandResult {
  with Stdin = FakeStdin.new(log) { run_main(arguments) }
}
