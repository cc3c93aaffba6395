# Concrete maturity strike timer

This command tells a site engineer when formwork may be struck. It reads a log of the concrete's temperature, works out how far the concrete has cured, and certifies the minute at which it had cured enough. If that hasn't happened yet, it estimates when it will. If the log has too long a gap to tell, it refuses.

Curing is measured as *maturity*, by the Nurse-Saul method of ASTM C1074. Each hour adds the number of degrees by which the concrete was warmer than a base temperature, called the *datum*. So with a datum of 0 °C, an hour at 20 °C adds 20 °C·h.

Read [Limits that could mislead you](#limits-that-could-mislead-you) before you rely on an answer. SPEC.md and NOTES.md have the exact rules, and AGENTS.md has a map of the code.

## Running it
Run `stet build`, which writes the program to tmp/main. Then give it a log. Each line has the minutes since the concrete was placed, a comma, and the temperature in °C.

    $ printf '0,20\n60,20\n120,20\n' > slab.txt
    $ tmp/main --target 30 --datum 0 --max-gap 60 slab.txt
    status certified
    maturity 30.0
    strike 90

This slab gained 20 °C·h an hour, so it reached its target of 30 °C·h at minute 90.

| Argument | What it means |
|-|-|
| `--target N` | The maturity at which your mix is strong enough to strike, in whole °C·h, from 1 to 100000. |
| `--datum D` | The temperature below which your mix is taken not to cure, from −20 to 20 °C. |
| `--max-gap G` | The most minutes that you'll allow between two real readings, from 1 to 1440. Any more is a *gap*. |
| `--sensors LIST` | Optional. It names the columns of a log that has several sensors. |
| `--max-spike S` | Optional. It leaves out one-off hot readings. |
| `FILE` | Optional. Without it, the log is read from standard input. |

A line with no temperature, such as `30,`, is a *missed* reading, and one with a temperature is a *real* reading. Empty lines and lines that start with `#` are ignored.

| Answer | Third line | Exit code | What it means |
|-|-|-|-|
| `status certified` | `strike 90` | 0 | The target was reached at that minute, with no gap before it. |
| `status pending` | `estimate 90` | 1 | The log doesn't reach the target. It would at that minute, if the concrete stayed at its last temperature. The estimate is `none` if that's no warmer than the datum. |
| `status refused` | `gap 60 121` | 3 | There's a gap between those minutes, before the target was reached. Missed readings at the end of the log are a gap too, once they run on for more than G minutes. |
| `error: …`, on standard error | | 2 | There's no verdict. For example, `error: malformed 7` means that line 7 has the wrong form. |

### A pour with several sensors
If the logger writes a column for each probe, name the columns in order with `--sensors`, up to 16 of them. Write `-` for one that mustn't count, such as the air, and repeat a name for a backup probe. Here the columns are the core, the edge, the air and the edge's backup:

    $ printf '0,30,12,-4,10\n60,30,,-6,10\n120,30,10,,11\n' > pour.txt
    $ tmp/main --target 30 --datum 0 --max-gap 60 --sensors core,edge,-,edge pour.txt
    status pending
    maturity 20.0
    estimate 180
    governs edge
    sensor core certified 30.0 strike 60
    sensor edge pending 20.0 estimate 180

Each sensor is assessed on its own, at the coldest of its probes that gave a reading. The pour is refused if any sensor is, and is only certified once they all are. The first three lines and the exit code are those of the sensor that *governs*: the one with the earliest gap, or else the latest estimate, or else the latest strike minute. But the `estimate` line is never earlier than another sensor's strike minute, and a pending or refused pour's `maturity` line is the least of its sensors'.

Every line needs a field for each column, even an empty one. `error: empty edge` means that the sensor `edge` has no real reading at all.

### Leaving out one-off hot readings
With `--max-spike S`, from 1 to 100 °C, a reading that's more than S warmer than both its sensor's real reading before it and the one after it is a *spike*, and counts as a missed reading. Without the option, the 85 here would give `strike 38`:

    $ printf '0,10\n60,85\n120,10\n180,10\n' | tmp/main --target 30 --datum 0 --max-gap 120 --max-spike 15
    status certified
    maturity 30.0
    strike 180

With `--sensors`, each sensor has its own spikes, in the coldest of its probes.

A last reading that's more than S warmer than the one before may yet turn out to be a spike. So it's *held*: it counts as missed until the next real reading shows which it is, and the maturity and the estimate come from the readings before it. It still shows that the sensor was alive, so it only leaves a gap if it's more than G minutes after the real reading before it, or more than G before the log's last minute. That gap runs from the reading before it to the log's last minute.

## Limits that could mislead you
### A certificate can come too early
- **A faulty probe is believed.** Even with `--max-spike`, a wild first reading counts, and so does at least one of two wild readings in a row.
- **When a sensor's colder probe drops out, its backup counts alone,** even if it's stuck hot.
- **A cut inside a line's minute can invent hours of curing.** If a logger loses power after the `1` of `120,20` and carries on with `180,20`, the log says `1180,20`, and a large G lets that through. So keep G close to the logging interval, or to twice that with `--max-spike`.
- **A log that has lost its start or its middle can get an earlier strike,** as when a spike becomes its first reading. Only losing its end is safe.
- **A last comment with no line break (LF) swallows the next reading that's added.** `#note` and `60,0` become the comment `#note60,0`, and nothing warns you that a cold reading was lost. So end every comment with a line break.
- **A cut number looks whole if you add a line break after it,** as `60,-1` does when it should be `60,-15`. So don't add one to get past `error: unfinished` in a log that you didn't type.
- **A log that's overwritten during a run can be assessed as parts of two logs.** The program reads the file again or says `unreadable` if it sees a change, but it can't see these:
  - a change that keeps the file's size and modification time, as two writes within 2 s on a FAT card can
  - a write that stalls for the whole of a pass over the file
  - any change behind a pipe, or behind standard input that's partly read already or is open for writing too

  So to replace a log, write a new file and rename it over the old one, as in `cp new.txt slab.tmp && mv slab.tmp slab.txt`. A run then reads one whole version, even if slab.txt was a symbolic link. A logger may safely add lines during a run.

### An estimate or a refusal can say less than it seems to
- **An estimate can be a minute that has already passed,** since it starts from the last reading that counts. Only a certificate says that the target was reached.
- **A log that just stops short of the target stays pending,** however old it is. The program has no clock, so only a missed reading shows it that a sensor has gone silent.
- **With `--max-spike`, G must be at least twice the logging interval for a log to get past a spike.** Otherwise the reading that's left out makes a gap. With `--max-gap 60`, the example above is refused with `gap 0 120`.
- **With `--max-spike`, cold dips can get good readings left out.** A dip is never a spike, but the 20 in 0, 20, 0 is one if S is 15, and a good last reading after a dip is held. That can delay a strike or get the log refused. The output doesn't list the readings that were left out.
- **With `--max-spike`, a refusal after a held reading can become a certificate,** if the next real reading shows that it was no spike. With the options of the example above, the lines `0,10`, `60,85` and `181,` are refused, but a next line `182,85` gives `strike 38`.

## If a run fails
### `error: unfinished`
`error: unfinished 7` means that line 7, the last, has no line break after it. Such a line may have been cut short, so the log gets no verdict.
- If you typed the log, check that its last line is complete, press Enter at the end of that line, and save it. At a terminal, press Enter before Ctrl-D.
- If it came from a logger, run the command again once the logger has finished the line. If it's a copy, copy the log again.

### `Limits: denied`
That line on standard error comes from Stet's runtime, which keeps the program from opening any file that its arguments don't name. It wrongly denies some symbolic links:
- A link that's named through an open folder, as in `/dev/fd/7/slab.txt 7< .` or `/proc/self/cwd/slab.txt`, always gets that line and then `error: unreadable`. A plain file that's named that way is read as usual.
- If the file that a link leads to is itself replaced by a link just as a run starts, the run gets its verdict, but may print that line too.
- If links are replaced several times in the instant that FILE is opened, a run may print that line, be `unreadable`, or both.

In each case, let the shell open the log as standard input. In place of FILE, write `< slab.txt`, or `7< . < /dev/fd/7/slab.txt`.

## What's proved
`stet prove` shows that these hold for every input.
- **A certificate is right.** A sensor is certified exactly when the readings that count reach the target before any gap, and its strike minute is the first at which they do. A pour is never certified for a minute at which any of its sensors is short of the target, or across a gap that any of them had before reaching it.
- **A certificate is final.** Adding valid lines to a log doesn't change it. If a valid log loses its end, at any byte, what's left gets the whole log's certificate or none.
- **Refusals and estimates are right.** A refusal names the sensor's first gap, and an estimate is the first minute at which its last counted temperature would reach the target. A sensor that the log shows to be silent for more than G minutes is never called pending.
- **A pour's verdict follows from its sensors'** as described above. In a log that's accepted, each sensor gets the answer that it would get alone, whatever the other columns hold.
- **`--max-spike` errs on the safe side.** It leaves out just the spikes and a held reading, and how hot they are changes nothing. It never brings a strike minute forward, or certifies a log that isn't certified without it. Holding a reading never gets a sensor refused that would have no gap with it.
- **The log is read faithfully.** No reading is lost, added, changed or moved. A faulty log fails with its first fault and that line's number, and a log that can't be read to its end gets no verdict.
- **The settings are the ones that you gave,** if the command line is accepted.
- **The output and the exit code match the verdict.** The printed maturity is rounded down, by less than 0.1 °C·h. A run fails only for its arguments, its log or output that can't be written.

The proofs are about the log, so they can't tell whether its readings are true. They say nothing of a run that crashes or never ends. They trust Stet's `io` library for what the input holds and whether a read failed, and suppose that nobody rewrites a file during the pass over it that's used.

The compiler also checks that the program uses only its arguments, the reading of files and the standard streams. At run time, package.stet keeps it from writing any file, and from opening one that its arguments don't name.

## What's only tested
`stet test --scripts` tries these on examples.
- The right command lines are accepted, the right argument is taken as FILE, and the first fault among the arguments is reported.
- Standard error has the right words.
- A broken stream, a bad disk block or a file that's cut short while it's read is noticed.
- A file that's overwritten during a run gets the answer for one whole version or is `unreadable`, apart from the changes that can't be seen. Renaming a file over the log, or adding whole lines to it, doesn't make a run fail.
- Comments, empty lines and CRLF line ends don't change the answer.
- A held reading doesn't delay a certificate that was earned before it.
- The program copes with a million readings in each of 16 columns, and with lines of 100 MB.

The tests also compare whole runs with a slow, separate model of the rules, on generated logs and command lines, both valid and faulty.
