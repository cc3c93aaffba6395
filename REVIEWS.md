# Reviews

## 2027-01-06, at 76592ac
**No bug found.**

### What was tried
All of it was on the built program.
- About 58,000 generated runs against a separate model of SPEC.md, comparing both streams and the exit code. They had plain logs and pours of up to 16 columns, backup probes, rises of S and just over, hot last readings, minute 1000000, logs that were cut, doubled or damaged, and faulty command lines. None differed.
- FILE with odd names, through links, and as a folder or a named pipe. Standard input that's closed, partly read, slow or a terminal, or that hangs up or is reset. Closed and full outputs, signals, and the program piped into itself.
- A log that's renamed over, removed, overwritten, truncated or added to during a run. Each got one whole version's answer or `unreadable`, except as in 5 below.
- The largest pour, with spikes: 0.7 s and 276 MB.

### For the owner to decide
The program does what SPEC.md, README.md or NOTES.md says in each of these, but a user could be hurt. The worst is first. Examples 1 to 4 use `--datum 0 --max-gap 120 --max-spike 15`, and a space stands for a line break.

1. **Some wild readings still bring the strike forward, with no warning (R16).** An hourly log at 9 °C with `--target 1000` gets `strike 6667`, and so does one with an 85 at minute 300. But:
   - With an 85 as its first reading, it gets `strike 6414`, 4 hours early.
   - With 85 at both 300 and 360, it gets `strike 5654`, 17 hours early.
   - With 85 at 300 and 110 at 360, only the 110 is left out, and it gets `strike 5907`, 13 hours early. So of two wild readings in a row, at least one always counts.
   - A backup probe that's stuck hot does the same when the good one drops out twice. With `--target 30 --sensors a,a`, the log `0,10,85 60,,85 120,,85 180,10,85` gets `strike 38`, where the good probe shows 180.

   Should the option leave these out too, or refuse such a log?
2. **A hot last reading can make an estimate hours too early (R18, and NOTES.md's second question).** With `--target 100`, `0,10 60,85` gets `maturity 47.5` and `estimate 98`. A next line `120,10` puts those back to 20.0 and 600. Should that reading be kept out of a pending answer too?
3. **A pending estimate can be a minute that the log has already passed (R8).** With `--target 35`, `0,10 60,10 120,10 180,10 240,85` gets `estimate 210`, since the 85 is held back. Missed readings do the same: with `--target 30`, `0,20 60,20 120, 180,` gets `estimate 90`. Someone could take that to mean that the concrete is ready. Should an estimate always come after the log's last minute?
4. **A refusal can turn into a certificate (R18, and NOTES.md's first question).** With `--target 30`, `0,10 60,85 120, 179,` is refused with `gap 0 179`, though the sensor has been silent for only 119 minutes. A next line `180,85` gets `strike 38`. An engineer may give up on a log that's still good. Should it be pending until G minutes after the hot reading?
5. **Two logs that each fall short can be certified as one, if one overwrites the other in place.** README.md says so under "Replacing a log". I used two logs of 900,000 lines, one warm in its first half and one in its second, each pending at 74999.9 °C·h of 80000. They were certified when the write stalled halfway, when it kept the file's size and time, and when the log came through `cat` and a pipe, either as standard input or as FILE. Renaming a new file over the old one was safe. Is the warning enough?

## 2027-01-06, at 5365e7c
**Two small bugs found,** both with FILE reached through a symbolic link. Each fails a run that should get a verdict, and neither gives a wrong one.

### Bugs
1. **Replacing a log as README.md advises can make a run `unreadable`, if FILE was a link.**
   - **Input.** slab.txt is a link to a valid log, and `cp new.txt slab.tmp && mv slab.tmp slab.txt` replaces it just as a run starts. Here strace only holds the run up, so that it happens every time:

         printf '0,20\n60,20\n120,20\n' | tee old.txt > new.txt
         ln -sf old.txt slab.txt
         (sleep 0.5; cp new.txt slab.tmp && mv slab.tmp slab.txt) &
         strace -o trace.txt -e inject=openat2:delay_exit=1s:when=1 \
           tmp/main --target 30 --datum 0 --max-gap 60 slab.txt

   - **Right answer.** `status certified`, `maturity 30.0` and `strike 90`. FILE can be read at every moment, and README.md says of this very command, under "Replacing a log", that "a run then reads one whole version".
   - **What it did.** `error: unreadable`, with exit code 2. Without strace, and with one rename in each run's first millisecond, 185 of 4,000 runs failed. None of 4,000 did with `cat` in the program's place, or when slab.txt began as a plain file.
2. **Some links to a readable log are `unreadable`, with a second line on standard error.** Few users would meet this.
   - **Input.** With slab.txt a link to old.txt as above, name it through an open folder:

         tmp/main --target 30 --datum 0 --max-gap 60 /dev/fd/7/slab.txt 7< .

   - **Right answer.** The same certificate, which a plain file gets when it's named that way. And even a failure prints just "one line on standard error" (SPEC.md, Failures).
   - **What it did.** It printed `Limits: denied a read of …, since a symbolic link leads it to …, which package.stet doesn't list. …`, then `error: unreadable`, and exited with 2. So did about half of 3,000 runs on an ordinary link that was being switched between two valid logs with no pause. With a switch every 2 ms, none of 5,000 did. A plain FILE in a working folder whose path is about 5,000 bytes long fails with a `Limits:` line too.

### What was tried
The review above compared the rules with a model, so I only read those against the code, and tried these on the built program.
- FILE replaced, relinked, touched or given another mode, at each system call in turn from opening it to the end of its reading. Also about 70,000 runs that raced with a rename.
- Names that look like patterns, URLs or settings, and options' values that are also the names of folders, links or pipes. Chains of up to 39 links, dangling links, open files that were deleted, a locked file, sockets, and a working folder that's gone.
- Errors injected into opening, examining, reading, closing and writing. Non-blocking input, an empty environment, and low limits on open files, stack and memory.
- Logs cut at each byte of a line and then carried on, logs that lost their start, joined logs, and cold dips with `--max-spike`.

### For the owner to decide
The program follows SPEC.md in each of these, but a user could be hurt. The worst is first. All use `--datum 0`, and a space stands for a line break.

1. **A cut inside a MINUTE can invent hours of curing, and earn a certificate.** README.md warns that the rule on cut logs doesn't cover a lost start or middle, but its only example is a spike. Here G is much longer than the logging interval, with `--max-gap 1440`:
   - A logger loses power after the `1` of `120,20`, and carries on with `180,20`. With `--target 100`, the log `0,20 60,20 1180,20` gets `strike 300`, when it's really minute 180 and the concrete has 60 °C·h. Only the next line would show a fault.
   - With `--target 300`, `1080,20 1140,20 1200,20` is pending at 40.0. Without its first byte, as after `tail -c`, it gets `strike 980`.

   Should README.md tell users to keep G close to the logging interval?
2. **A last comment with no LF swallows the next reading that's added.** Such a log is valid, so nothing warns whoever typed the comment. With `--target 30 --max-gap 120`, `0,20 #note 60,0 120,20` is pending at 20.0, but `0,20 #note60,0 120,20` gets `strike 90`. A comment that ends in a lone CR does the same. Should a comment need its LF too?
3. **With `--max-spike`, cold dips cost a log its good readings (R16, R18).** With `--target 60 --max-gap 60`, `0,20 60,20 120,0 180,20 240,0 300,20 360,20` gets `strike 300`. With `--max-spike 15` it's refused with `gap 120 240`, though no reading is missing or hot. And with `--target 20 --max-gap 120 --max-spike 15`, `0,20 60,0 120,20` gets `estimate none` for concrete at 20 °C. Both err on the safe side. Should README.md mention them?
4. **A pending pour's `maturity` line can be far above its least mature spot's (R15, and NOTES.md).** With `--target 100 --max-gap 60 --sensors a,b`, `0,30,5 60,30,5 120,1,10` gets `maturity 45.5`, while b has 12.5. Someone could judge the pour's strength by that line. Should it be the least of the sensors'?
