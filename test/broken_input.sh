#!/bin/sh
# Gives the built program, $PROGRAM, a real input that fails after its bytes have been read: a
# terminal whose other end has hung up, as a logger's serial line might.
set -eu

if ! python3 -c 'import pty; pty.openpty()' 2> /dev/null; then
  echo "it needs python3 and a pseudo-terminal" > "$SKIP_FILE"
  exit 0
fi

python3 - <<'END'
import os, pty, subprocess, tty

command = [os.environ["PROGRAM"], "--target", "30", "--datum", "0", "--max-gap", "60"]
for log in [b"0,20\n60,20\n120,20\n", b"0,20\n60,2", b"0,20\n61,20\n", b"hot\n", b""]:
    line, logger = pty.openpty()
    tty.setraw(logger)
    os.write(logger, log)
    os.close(logger)
    run = subprocess.run(command, stdin=line, capture_output=True, timeout=60)
    assert (run.returncode, run.stdout, run.stderr) == (2, b"", b"error: unreadable\n"), (log, run)
END
