# Reviews

## 2027-01-06, at 76592ac
**No bug found.**

### What was tried
All of it was on the built program.
- About 58,000 generated runs against a separate model of SPEC.md, comparing both streams and the exit code. They had plain logs and pours of up to 16 columns, backup probes, rises of S and just over, hot last readings, minute 1000000, logs that were cut, doubled or damaged, and faulty command lines. None differed.
- FILE with odd names, through links, and as a folder or a named pipe. Standard input that's closed, partly read, slow or a terminal, or that hangs up or is reset. Closed and full outputs, signals, and the program piped into itself.
- A log that's renamed over, removed, overwritten, truncated or added to during a run. Each got one whole version's answer or `unreadable`, except as in 5 below.
- The largest pour, with spikes: 0.7 s and 276 MB.

### For the owner to decide
The program does what SPEC.md, README.md or NOTES.md says in each of these, but a user could be hurt. The worst is first. Examples 1 to 4 use `--datum 0 --max-gap 120 --max-spike 15`, and a space stands for a line break.

1. **Some wild readings still bring the strike forward, with no warning (R16).** An hourly log at 9 °C with `--target 1000` gets `strike 6667`, and so does one with an 85 at minute 300. But:
   - With an 85 as its first reading, it gets `strike 6414`, 4 hours early.
   - With 85 at both 300 and 360, it gets `strike 5654`, 17 hours early.
   - With 85 at 300 and 110 at 360, only the 110 is left out, and it gets `strike 5907`, 13 hours early. So of two wild readings in a row, at least one always counts.
   - A backup probe that's stuck hot does the same when the good one drops out twice. With `--target 30 --sensors a,a`, the log `0,10,85 60,,85 120,,85 180,10,85` gets `strike 38`, where the good probe shows 180.

   Should the option leave these out too, or refuse such a log?
2. **A hot last reading can make an estimate hours too early (R18, and NOTES.md's second question).** With `--target 100`, `0,10 60,85` gets `maturity 47.5` and `estimate 98`. A next line `120,10` puts those back to 20.0 and 600. Should that reading be kept out of a pending answer too?
3. **A pending estimate can be a minute that the log has already passed (R8).** With `--target 35`, `0,10 60,10 120,10 180,10 240,85` gets `estimate 210`, since the 85 is held back. Missed readings do the same: with `--target 30`, `0,20 60,20 120, 180,` gets `estimate 90`. Someone could take that to mean that the concrete is ready. Should an estimate always come after the log's last minute?
4. **A refusal can turn into a certificate (R18, and NOTES.md's first question).** With `--target 30`, `0,10 60,85 120, 179,` is refused with `gap 0 179`, though the sensor has been silent for only 119 minutes. A next line `180,85` gets `strike 38`. An engineer may give up on a log that's still good. Should it be pending until G minutes after the hot reading?
5. **Two logs that each fall short can be certified as one, if one overwrites the other in place.** README.md says so under "Replacing a log". I used two logs of 900,000 lines, one warm in its first half and one in its second, each pending at 74999.9 °C·h of 80000. They were certified when the write stalled halfway, when it kept the file's size and time, and when the log came through `cat` and a pipe, either as standard input or as FILE. Renaming a new file over the old one was safe. Is the warning enough?
