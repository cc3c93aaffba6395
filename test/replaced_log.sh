#!/bin/sh
# Renames a new log over the one that the built program, $PROGRAM, was given, before each of its
# system calls in turn. Only the real runtime follows links in steps that a rename can come between.
set -eu

if [ "$(uname)" != Linux ] || ! python3 -c 'import ctypes' 2> /dev/null; then
  echo "it needs Linux and python3" > "$SKIP_FILE"
  exit 0
fi

python3 - <<'END'
import ctypes, itertools, os, re, subprocess, sys, tempfile

TRACEME, DETACH, SYSCALL = 0, 17, 24
libc = ctypes.CDLL(None)
command = [os.environ["PROGRAM"], "--target", "30", "--datum", "0", "--max-gap", "60"]
logs = r"printf '0,20\n60,20\n120,20\n' > old; printf '0,30\n60,30\n' > new"

def certified(strike):
    return (0, f"status certified\nmaturity 30.0\nstrike {strike}\n", "")

def ptrace(request, pid):
    if libc.ptrace(request, pid, None, None) != 0:
        raise OSError("ptrace failed")

# Holds a run up after this many system calls, and meanwhile renames `next` over `replaced`.
# Returns None if the run ends before that.
def outcome_of(setup, file, replaced, calls):
    with tempfile.TemporaryDirectory(dir=".") as folder:
        subprocess.run(["sh", "-ec", f"{logs}; {setup}"], cwd=folder, check=True)
        try:
            run = subprocess.Popen(
                command + [file], cwd=folder, stdout=subprocess.PIPE, stderr=subprocess.PIPE,
                text=True, preexec_fn=lambda: ptrace(TRACEME, 0))
        except subprocess.SubprocessError:
            with open(os.environ["SKIP_FILE"], "w") as reason:
                reason.write("it needs to trace a child process")
            sys.exit(0)

        with run:
            os.waitpid(run.pid, 0)
            for _ in range(2 * calls):  # It stops on the way into each call, and on the way out.
                ptrace(SYSCALL, run.pid)
                if not os.WIFSTOPPED(os.waitpid(run.pid, 0)[1]):
                    return None

            os.rename(f"{folder}/next", f"{folder}/{replaced}")
            ptrace(DETACH, run.pid)
            out, err = run.communicate(timeout=60)
            return (run.returncode, out, err)

def outcomes_of(setup, file, replaced):
    runs = (outcome_of(setup, file, replaced, calls) for calls in itertools.count())
    return set(itertools.takewhile(lambda outcome: outcome is not None, runs))

# Early renames give the new log's certificate and late ones the old log's, and that's all.
def check(setup, file, replaced):
    outcomes = outcomes_of(setup, file, replaced)
    assert outcomes == {certified(90), certified(60)}, (setup, file, replaced, outcomes)

# Ways for FILE to lead to the old log, each with the names along it. The first name is FILE.
ways = [
    ("cp old slab", ["slab"]),
    ("ln -s old slab", ["slab", "old"]),
    ('ln -s "$PWD/old" slab', ["slab", "old"]),
    ("ln -s old middle; ln -s middle slab", ["slab", "middle", "old"]),
    ("ln -s . here; cp old slab", ["here/slab"]),
    ("ln -s . here; ln -s old slab", ["here/slab", "old"]),
]
for way, names in ways:
    check(f"{way}; ln -s new next", names[0], names[0])
    for name in names:
        check(f"{way}; cp new next", names[0], name)

# If a link's target becomes a link, the runtime may report that it denied the first try.
outcomes = {
    (code, out, re.sub(r"^Limits: denied .*\n", "", err))
    for code, out, err in outcomes_of("ln -s old slab; ln -s new next", "slab", "old")
}
assert outcomes == {certified(90), certified(60)}, outcomes
END
