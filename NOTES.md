# Notes

## Open questions about the spec
- Should a refusal be final? With `--target 30 --datum 0 --max-gap 120 --max-spike 15`, the lines `0,10`, `60,85` and `181,` are refused with `gap 0 181` (R19). But a next line `182,85` shows that the 85 was no spike, and gives `strike 38`, since the silence began after the target was reached. The program follows the spec in both.

## Rules that must always hold
Rules 1 to 4, 10, 12, 16, 17 and 19 hold for each sensor of a pour, and the others for the pour as a whole. With `--max-spike`, rules 1 to 4 speak of the readings that R17 and R18 leave.

1. Formwork is never certified before the concrete has reached the target, and it is certified once an unbroken log shows that it has (P1).
2. The strike minute is the first whole minute at which the target is reached, and is never later than the last reading (P2).
3. Nothing is certified across a sensor gap that's longer than allowed. The refusal names the first such gap (P3).
4. An estimate is the first minute at which the target would be reached if the last temperature held. There's none if the concrete is no warmer than the datum (P4).
5. Later readings never change a certificate (P5).
6. Comments, empty lines and CRLF line ends never change a valid log's answer (P6).
7. A log with a faulty line gets no verdict, even if the fault comes after the strike minute (R7).
8. Input that stops being readable is `unreadable`. The part that was read gets no verdict, and none of its lines' faults is reported.
9. The readings that are assessed are exactly the log's, with none added and none lost but those that `--max-spike` leaves out, and never come from two versions of a file. README.md gives the changes to a file that can't be seen.
10. The printed maturity is never more than the real one (R1).
11. Wherever a valid log is cut short, what's left gets either the whole log's certificate or no certificate (P7).
12. A log that shows its sensor silent for more than G minutes since its last real reading is never called pending (P8). A held reading is a real one.
13. A pour is never certified for a minute at which any of its sensors is still short of the target, or across a gap that any of them had before reaching it (P9).
14. Each sensor's line says just what a log of that sensor alone would get, whatever the other columns hold (P10).
15. A pour's estimate is never earlier than any sensor's estimate or strike minute (R15).
16. The temperature of a spike or a held reading never counts toward a maturity, a strike minute or an estimate (P11, P13).
17. `--max-spike` never brings a strike minute forward, and never certifies a log that isn't certified without it. That goes for the pour too (P12).
18. Without `--max-spike`, no reading is left out.
19. Holding a reading never gets a sensor refused that would have no gap with it (R19, P14).
20. A pour that isn't certified never shows more maturity than any of its sensors (P15).

## Other rules that a user would notice
- Any argument that doesn't start with `--`, and isn't an option's value, is FILE. So `-` and `-x` name files, while `--`, `--help` and `--target=5` are `bad-option`.
- Standard input that can't be read is `unreadable`, as FILE would be.
- If opening FILE is denied, it's tried once more before it's `unreadable`, since replacing a link at that moment can cause a denial.
- The input is read to its end even after a faulty line, because `unreadable` comes before a line's fault.
- A file whose size or modification time changes while it's read is `unreadable`, unless it has grown. Then it's read again from the start, and is `unreadable` if it changes during all of three passes. That goes for FILE and for a plain `< file`. Any other standard input is read once, as a stream.
- Only a missed reading shows that a sensor is silent, since there's no clock. A log that just stops is pending, however old it is.
- A byte-order mark isn't skipped, so it makes the first line `malformed`.
