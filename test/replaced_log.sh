#!/bin/sh
# Renames a new log over the one that the built program, $PROGRAM, was given, before each of its
# system calls in turn. Only the real runtime follows links in steps that a rename can come between.
set -eu

if [ "$(uname)" != Linux ] || ! python3 -c 'import ctypes' 2> /dev/null; then
  echo "it needs Linux and python3" > "$SKIP_FILE"
  exit 0
fi

python3 - <<'END'
import ctypes, itertools, os, subprocess, sys, tempfile

TRACEME, DETACH, SYSCALL = 0, 17, 24
libc = ctypes.CDLL(None)
command = [os.environ["PROGRAM"], "--target", "30", "--datum", "0", "--max-gap", "60", "slab.txt"]
logs = r"printf '0,20\n60,20\n120,20\n' > old; printf '0,30\n60,30\n' > new"

def certified(strike):
    return (0, f"status certified\nmaturity 30.0\nstrike {strike}\n", "")

def ptrace(request, pid):
    if libc.ptrace(request, pid, None, None) != 0:
        raise OSError("ptrace failed")

# Holds a run up after this many system calls, and meanwhile renames `next` over `replaced`.
# Returns None if the run ends before that.
def outcome_of(setup, replaced, calls):
    with tempfile.TemporaryDirectory(dir=".") as folder:
        subprocess.run(["sh", "-ec", f"{logs}; {setup}"], cwd=folder, check=True)
        try:
            run = subprocess.Popen(
                command, cwd=folder, stdout=subprocess.PIPE, stderr=subprocess.PIPE, text=True,
                preexec_fn=lambda: ptrace(TRACEME, 0))
        except subprocess.SubprocessError:
            with open(os.environ["SKIP_FILE"], "w") as reason:
                reason.write("it needs to trace a child process")
            sys.exit(0)

        with run:
            os.waitpid(run.pid, 0)
            for _ in range(2 * calls):  # It stops on the way into each call, and on the way out.
                ptrace(SYSCALL, run.pid)
                if not os.WIFSTOPPED(os.waitpid(run.pid, 0)[1]):
                    return None

            os.rename(f"{folder}/next", f"{folder}/{replaced}")
            ptrace(DETACH, run.pid)
            out, err = run.communicate(timeout=60)
            return (run.returncode, out, err)

def check(setup, replaced):
    runs = (outcome_of(setup, replaced, calls) for calls in itertools.count())
    outcomes = set(itertools.takewhile(lambda outcome: outcome is not None, runs))
    assert outcomes == {certified(90), certified(60)}, (setup, replaced, outcomes)

check("ln -s old slab.txt; cp new next", "slab.txt")
END
