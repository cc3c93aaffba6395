# Concrete maturity strike timer

Reads a log of concrete temperatures, sums its Nurse-Saul maturity (ASTM C1074), and certifies the minute at which the formwork may be struck. It refuses to certify across a sensor gap that's longer than allowed, and refuses to give an estimate once missed readings have run on for longer than that. A pour with several sensors gets one verdict, which its slowest spot decides. SPEC.md has the exact rules, and NOTES.md the choices made where it's silent.

## Running it
`stet build` writes the program to tmp/main. It takes `--target N --datum D --max-gap G [--sensors LIST] [--max-spike S] [FILE]`, with N in °C·h, D and S in °C and G in minutes, and reads `MINUTE,TEMPERATURE` lines from FILE or standard input.

    $ printf '0,20\n60,20\n120,20\n' | tmp/main --target 30 --datum 0 --max-gap 60
    status certified
    maturity 30.0
    strike 90

It exits with 0 for certified, 1 for pending, 2 for a failure and 3 for refused.

### A pour with several sensors
If the logger writes a column for each probe, name the columns in order with `--sensors`, up to 16 of them. Write `-` for one that mustn't count, such as the air, and repeat a name for a backup probe. Here the edge has two probes, and the first drops out at minute 60:

    $ cat pour.txt
    # minute, core, edge, air, edge's backup
    0,30,12,-4,10
    60,30,,-6,10
    120,30,10,,11
    $ tmp/main --target 30 --datum 0 --max-gap 60 --sensors core,edge,-,edge pour.txt
    status pending
    maturity 20.0
    estimate 180
    governs edge
    sensor core certified 30.0 strike 60
    sensor edge pending 20.0 estimate 180

Each sensor is assessed on its own, at the coldest of its probes that gave a reading. The pour is refused if any sensor is, and is only certified once they all are. The first three lines and the exit code are those of the sensor that governs: the one with the earliest gap, or else the latest estimate, or else the latest strike minute. But the `estimate` line is never earlier than another sensor's strike minute, and a pending or refused pour's `maturity` line is the least of its sensors'.

Every line needs a field for each column, even an empty one. `error: empty edge` means that the sensor `edge` has no reading at all.

### Leaving out one-off hot readings
With `--max-spike S`, from 1 to 100 °C, a reading that's more than S warmer than both its sensor's real reading before it and the one after it is a spike, and counts as a missed reading. Without the option, the 85 here would give `strike 38`:

    $ printf '0,10\n60,85\n120,10\n180,10\n' | tmp/main --target 30 --datum 0 --max-gap 120 --max-spike 15
    status certified
    maturity 30.0
    strike 180

**G must be at least twice the logging interval for a log to get past a spike.** Otherwise the missed reading leaves a gap: with `--max-gap 60` this log is refused, with `gap 0 120`.

A sensor's first reading, a cold dip and two equally hot readings in a row aren't spikes, and the output doesn't list those that are. With `--sensors`, each sensor has its own spikes, in the coldest of its probes.

A last reading that's more than S warmer than the one before may yet turn out to be a spike. So it's *held*: it counts as missed until the next real reading shows which it is, and the maturity and the estimate come from the readings before it. It still shows that the sensor was alive, so it only leaves a gap if it's more than G minutes after the real reading before it, or more than G before the log's last minute. That gap runs from the reading before it to the log's last minute.

### If it says `unfinished`
`error: unfinished 7` means that line 7, the last, has no line break (LF) after it. Such a line may have been cut short, as `60,-1` from `60,-15`, so the log gets no verdict.
- If you typed the log, check that its last line is complete, press Enter at the end of that line, and save it. At a terminal, press Enter before Ctrl-D.
- If it came from a logger or is a copy, don't add the line break, which would pass off a cut number as a whole one. Run it again once the logger has finished the line, or copy the log again.

### Replacing a log
To replace a log, write a new file and rename it over the old one, as in `cp new.txt slab.tmp && mv slab.tmp slab.txt`. A run then reads one whole version, even if slab.txt was a symbolic link.

A logger may add lines during a run. A log that's overwritten during one is read again or is `unreadable`, but only if the change can be seen. These can't, so parts of two logs may be assessed as one:
- a change that keeps the file's size and modification time, as two writes within 2 s on a FAT card can
- a write that stalls for the whole of a pass over the file
- any change behind a pipe, or behind standard input that's partly read already or is open for writing too

### If it says `Limits: denied`
That line on standard error comes from Stet's runtime, which keeps the program from opening any file that its arguments don't name. It wrongly denies some symbolic links, and the program would need access to more files to get past that:
- A link that's named through an open folder, as in `/dev/fd/7/slab.txt 7< .` or `/proc/self/cwd/slab.txt`, always gets that line and then `error: unreadable`. A plain file that's named that way is read as usual.
- If the file that a link leads to is itself replaced by a link just as a run starts, the run gets its verdict, but may print that line too.
- If links are replaced several times in the instant that FILE is opened, a run may print that line, be `unreadable`, or both.

In each case, let the shell open the log as standard input:

    $ tmp/main --target 30 --datum 0 --max-gap 60 7< . < /dev/fd/7/slab.txt

## What's proved
The claims are stated in the terms of src/terms.stet and src/grammar.stet, which are written from the spec and call none of the code. Numbers such as P1 and R16 are SPEC.md's. A gap is more than G minutes between two real readings, and a real reading is one that isn't missed.

**A sensor's assessment** (`assess` in src/maturity.stet), for every list of readings within the spec's limits:
- It certifies exactly when the target is reached before any gap (P1).
- The strike minute is the first at which maturity, summed minute by minute, reaches the target (P2). It's never later than the last real reading, and no gap starts before it.
- It refuses exactly when the first gap starts short of the target, and it names that gap. Missed readings that run on for more than G minutes after the last real one are a gap too, which ends at the last of them (P3).
- It's pending exactly when there's no gap and the target isn't reached. The estimate is the first minute at which the target would be reached if the last real reading's temperature held. The log may already be past that minute. There's no estimate exactly when that temperature is no warmer than the datum (P4).
- The maturity that it gives is that at the strike minute, the start of the gap or the last real reading.

**Spikes** (src/spikes.stet), for any readings and any S:
- Without `--max-spike`, a sensor is assessed on all its readings. With it, the spikes are left out (R16, R17). So is a held reading, which is a last one that may yet become a spike (R18). Every other reading counts.
- Missed readings at the log's end don't refuse a sensor whose held reading is within G minutes of both the reading before it and the log's last minute (R19). A sensor is only refused if its readings without their spikes, but with any held one, have a gap (P14).
- However hot a spike is, so long as it's a spike, its sensor gets the same assessment. The same goes for a held reading (P11 and P13, src/proofs/spikes_count_for_nothing.stet).
- A sensor or a pour that's certified with the option is certified without it, and no later (P12, src/proofs/max_spike_is_never_sooner.stet).

**A pour's verdict** (src/pour.stet), for any sensors' readings, with or without `--max-spike`:
- Each sensor is assessed as above, on its own readings. The governing sensor, ties included, and the pour's status, maturity and third line are those of R14 and R15.
- A pour is never certified for a minute at which any of its sensors is short of the target, or across a gap that any of them had before reaching it (P9). With `--max-spike`, that holds both with the spikes counted and with them left out.
- A pour's estimate is never earlier than any sensor's estimate or strike minute.
- A pour that isn't certified never shows more maturity than any of its sensors (P15).
- A sensor gets the same assessment in a pour as from a log of that sensor alone, with the same missed readings, whatever the other columns hold (P10, src/proofs/sensors_are_independent.stet). But a fault in any column, or another sensor with no reading, fails the whole run.

**The log** (src/input.stet and src/sensor_log.stet), for any bytes, however they arrive:
- It's `unreadable` if no try at opening the input succeeds, or a read of it fails, whatever was read before. The only other cause is a file that changes while it's read.
- If it isn't `unreadable`, a valid log is accepted, and gives exactly each sensor's readings, with none lost, added, changed or moved, and the minute of the log's last reading, missed or not. Any spikes are left out after that. A reading is the coldest of the sensor's fields that aren't empty.
- Any other log fails with its first fault and that line's number, or as `empty` if it has no fault and a sensor has no readings, with the first such sensor's name. A last line with no LF, unless it's ignored, has the fault `unfinished`, and is never read as a reading.

**A log that's cut short** (src/proofs/cuts_earn_nothing.stet):
- If a valid log loses its end, at any byte, what's left gets either the whole log's certificate or none (P7), with or without `--max-spike`. For a pour, that includes the governing sensor and each sensor's line. It may still be pending or refused where the whole log isn't.
- That isn't so of a log that loses its start or its middle. If a spike becomes the first reading, it counts, and the strike can come sooner.

**The settings** (src/options.stet and src/layout.stet):
- If the command line is accepted, the target, the datum, G and any S are the values that follow their options, and have the spec's form and range. `--max-spike` is never ignored, and never applies unless it's given.
- If it's accepted and has `--sensors`, the sensors are the names in the LIST that follows, in order of first appearance, and each has just the columns with its name. Otherwise there's one column and one sensor.
- A LIST is accepted exactly when it has the spec's form.

**The output** (src/report.stet and src/main.stet):
- A run that doesn't fail prints exactly the spec's lines for that verdict, in the longer form if it has `--sensors`, and exits with the code of the pour's status.
- A sensor with a missed reading more than G minutes after its last real one is never called pending (P8). If it had reached the target by then, the pour may still be pending for another sensor.
- The printed maturity is never more than the assessed one, and is less than 0.1 °C·h below it.
- A run fails only for its arguments, its log or output that can't be written, and then exits with 2. For the first two, standard output gets nothing.

### Where the proofs stop
- They trust every reading that isn't left out, so a faulty probe can still earn a certificate too early. Even with `--max-spike`, a wild first reading counts, and so does at least one of two wild readings in a row.
- They say nothing of a run that crashes or never ends. Memory and time are only tested or measured.
- They take Stet's `io` library at its word for which bytes the input holds, where it ends and whether a read failed, and suppose that nobody rewrites a file during the pass over it that's used. Noticing such a change is only tested.
- Apart from the form of LIST, they say nothing of which command lines are accepted, which argument is FILE, or what's written to standard error.

## What's only tested
- Which command lines are accepted, which of their faults is reported, and which argument is FILE.
- The words on standard error.
- That a broken stream, a bad block or a file that's cut short shows up as a failed read (src/input.tests, and test/broken_input.sh on a real terminal).
- That a file that's overwritten while it's read gets the outcome of one whole version or is `unreadable`, and that whole lines added by a logger don't make a run fail. "Replacing a log" says which changes can't be seen.
- That a run gets one whole version if a file is renamed over its log, or over a link to it, before any one of its system calls (test/replaced_log.sh).
- Later readings don't change a certificate (P5), and comments, empty lines and CRLF don't change the output (P6), for a plain log or a pour, with or without `--max-spike`.
- That a hot last reading doesn't hold up a certificate that was earned before it.
- A log with a reading for each of the million minutes, in one column and in 16, with a spike at every other minute too, and lines of 100 MB (test/largest.sh).

Whole runs are also compared with a slow model (src/model.tests), on generated settings, logs and pours from the whole of the spec's limits, on logs full of spikes, and on logs and command lines with faults.

## What's checked in other ways
- The compiler checks that the program uses only its arguments, the reading of files and the standard streams.
- At run time, the limits in package.stet keep it from opening any file that its arguments don't name, and from writing any.
