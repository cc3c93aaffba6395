# Notes

## Rules that must always hold
A plain log is a pour of one sensor. With `--max-spike`, rules 1 to 3 speak of the readings that R17 and R18 leave, and what rule 1 forbids is forbidden with the spikes counted too.

1. A pour is never certified for a minute at which any of its sensors is short of the target, or across a gap that any of them had before reaching it. It is certified once each sensor has reached the target with no gap. A sensor's refusal names its first gap (P1, P3, P9).
2. A sensor's strike minute is the first whole minute at which it reaches the target, and is never later than its last reading (P2).
3. A sensor's estimate is the first minute at which it would reach the target if it stayed at its last temperature, and there's none if that's no warmer than the datum. A pour's estimate is never earlier than any sensor's estimate or strike minute (P4, R15).
4. A printed maturity is never more than the real one, and a pour that isn't certified never shows more than any of its sensors (R1, P15).
5. A certificate is final. Later readings never change it, and wherever a valid log is cut short, what's left gets either the whole log's certificate or none (P5, P7).
6. A sensor that the log shows to be silent for more than G minutes since its last real reading is never called pending. A held reading is a real one, and holding it never gets a sensor refused that would have no gap with it (P8, P14, R19).
7. Each sensor's line says just what a log of that sensor alone would get, whatever the other columns hold (P10).
8. The temperature of a spike or a held reading never counts toward a maturity, a strike minute or an estimate (P11, P13).
9. `--max-spike` never brings a sensor's or a pour's strike minute forward, and never certifies one that isn't certified without it (P12).
10. The readings that are assessed are exactly the log's, with none added and none lost but those that `--max-spike` leaves out, and never come from two versions of a file. README.md gives the changes to a file that can't be seen.
11. Comments, empty lines and CRLF line ends never change a valid log's answer (P6).
12. A log gets no verdict if it has a faulty line, even after the strike minute (R7), or if it stops being readable. In the second case it's `unreadable`, whatever faults were in the part that was read.

## Other rules that a user would notice
- Any argument that doesn't start with `--`, and isn't an option's value, is FILE. So `-` and `-x` name files, while `--`, `--help` and `--target=5` are `bad-option`.
- Standard input that can't be read is `unreadable`, as FILE would be.
- If opening FILE is denied, it's tried once more before it's `unreadable`, since replacing a link at that moment can cause a denial.
- The input is read to its end even after a faulty line, because `unreadable` comes before a line's fault.
- A file whose size or modification time changes while it's read is `unreadable`, unless it has grown. Then it's read again from the start, and is `unreadable` if it changes during all of three passes. That goes for FILE and for a plain `< file`. Any other standard input is read once, as a stream.
- A byte-order mark isn't skipped, so it makes the first line `malformed`.
