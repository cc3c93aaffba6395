# Concrete maturity strike timer

Reads a log of concrete temperatures, sums its Nurse-Saul maturity (ASTM C1074), and certifies the minute at which the formwork may be struck. It refuses to certify across a sensor gap that's longer than allowed. SPEC.md has the exact rules, and NOTES.md the choices made where it's silent.

## Running it
`stet build` writes the program to tmp/main. It takes `--target N --datum D --max-gap G [FILE]`, in °C·h, °C and minutes, and reads `MINUTE,TEMPERATURE` lines from FILE or standard input.

    $ printf '0,20\n60,20\n120,20\n' | tmp/main --target 30 --datum 0 --max-gap 60
    status certified
    maturity 30.0
    strike 90

It exits with 0 for certified, 1 for pending, 2 for a failure and 3 for refused.

## What's proved
These hold for `assess` in src/maturity.stet, for every list of readings within the spec's limits. src/terms.stet defines the terms that its claims use.

- It certifies exactly when the target is reached before any gap that's too long (P1).
- The strike minute is the first at which maturity, summed minute by minute, reaches the target (P2). It's never later than the last reading, and no gap that's too long starts before it.
- It refuses exactly when the first such gap starts short of the target, and it names that gap (P3).
- A pending estimate is the first later minute at which the last temperature, if it held, would reach the target. There's none exactly when that temperature is no warmer than the datum (P4).
- The maturity that it gives is that at the strike minute, the start of the gap or the last reading.

The readings that the log's parser collects are proved to have rising minutes.

## What's only tested
- Reading the arguments and the log, which failure is reported, the printed text and the exit codes. The whole output is also compared with a minute-by-minute model on generated logs.
- Later readings don't change a certificate (P5), and comments, empty lines and CRLF don't change the output (P6).
- A log with a reading for each of the million minutes, and lines of 100 MB (test/largest.sh).

At run time, the limits in package.stet keep it from opening any file that its arguments don't name, and from writing any.
