// Whole runs whose answers were worked out by hand.
import server/scenarios { run_command, write_file }
import ./harness { usual, with_tool }
import ./model { certified, failed, governed, pending, refused }
import ./samples { log_of }

// Certificates and estimates for a plain log.

test "a log is certified at the minute that it reaches the target" with scenarios {
  with_tool(() => {
    expect run_command(usual, "0,20\n60,20\n120,20\n") == certified("30.0", 90)
  })
}

test "FILE may have comments, empty lines and CRLF" with scenarios {
  with_tool(() => {
    write_file("slab.txt", "# slab\r\n0,-4\r\n60,2\r\n\r\n120,10.5\r\n")
    expect run_command("--target 6 --datum 0 --max-gap 60 slab.txt") == certified("6.0", 118)
  })
}

test "a log that falls short gets an estimate, unless it ends below the datum" with scenarios {
  with_tool(() => {
    expect run_command("--datum -10 --target 100 --max-gap 60", "0,10\n60,20\n")
      == pending("25.0", "210")
    expect run_command("--target 5 --datum 0 --max-gap 60", "0,-5\n60,-1.25\n")
      == pending("0.0", "none")
  })
}

test "the latest possible estimate is printed in full" with scenarios {
  with_tool(() => {
    expect run_command("--target 100000 --datum 20 --max-gap 1", "1000000,20.01\n")
      == pending("0.0", "601000000")
  })
}

test "the printed maturity is rounded down" with scenarios {
  with_tool(() => {
    expect run_command(usual, "0,6\n1,5.99\n") == pending("0.0", "301")
    expect run_command(usual, "0,6\n1,6\n") == pending("0.1", "300")
  })
}

// Gaps and dead sensors.

test "more than G minutes between two real readings is refused" with scenarios {
  with_tool(() => {
    expect run_command(usual, "0,20\n60,20\n121,20\n") == refused("20.0", 60, 121)
    expect run_command("--target 5 --datum 0 --max-gap 30", "0,20\n30,\n60,20\n")
      == refused("0.0", 0, 60)
  })
}

test "a gap after the strike minute doesn't matter" with scenarios {
  with_tool(() => {
    expect run_command("--target 20 --datum 0 --max-gap 60", "0,20\n60,20\n121,20\n")
      == certified("20.0", 60)
  })
}

test "a sensor that has been silent for more than G minutes is refused" with scenarios {
  with_tool(() => {
    expect run_command(usual, "0,20\n60,20\n5000,\n") == refused("20.0", 60, 5000)
    expect run_command(usual, "0,20\n60,20\n90,\n121,\n5000,\n") == refused("20.0", 60, 5000)
    expect run_command(usual, "0,\n100,20\n161,\n") == refused("0.0", 100, 161)
  })
}

test "a silence of exactly G minutes is pending, and one more is refused, warm or cold"
    with scenarios {
  with_tool(() => {
    expect run_command(usual, "0,20\n60,20\n120,\n") == pending("20.0", "90")
    expect run_command(usual, "0,20\n60,20\n121,\n# end") == refused("20.0", 60, 121)
    expect run_command(usual, "0,-5\n60,\n") == pending("0.0", "none")
    expect run_command(usual, "0,-5\n61,\n") == refused("0.0", 0, 61)
  })
}

test "a dead sensor doesn't change a certificate, an earlier gap or a failure" with scenarios {
  with_tool(() => {
    expect run_command("--target 20 --datum 0 --max-gap 60", "0,20\n60,20\n5000,\n")
      == certified("20.0", 60)
    expect run_command(usual, "0,20\n61,20\n5000,\n") == refused("0.0", 0, 61)
    expect run_command(usual, "0,\n5000,\n") == failed("empty")
    expect run_command(usual, "0,20\n5000,") == failed("unfinished 2")
  })
}

test "missed readings before the first remaining one are no gap" with scenarios {
  with_tool(() => {
    expect run_command(usual, "0,\n100,\n5000,20\n") == pending("0.0", "5090")
  })
}

// The command line.

test "a required option may not be left out" with scenarios {
  with_tool(() => {
    expect run_command("--target 30 --datum 0", "0,20\n60,20\n") == failed("missing-option")
  })
}

test "a repeated option is bad, even if it's last and has no value" with scenarios {
  with_tool(() => {
    expect run_command("{usual} --target", "0,20\n") == failed("bad-option")
  })
}

test "the arguments are checked before the file, and a file replaces standard input"
    with scenarios {
  with_tool(() => {
    expect run_command("absent --target 0") == failed("bad-option")
    expect run_command("absent --target 30") == failed("missing-option")
    expect run_command("{usual} {each("absent", "-", "''", ".")}", "0,20\n") == failed("unreadable")
  })
}

test "a lone dash names a file, and not standard input" with scenarios {
  with_tool(() => {
    write_file("-", "0,30\n60,30\n")
    expect run_command("- {usual}", "0,20\n60,20\n120,20\n") == certified("30.0", 60)
  })
}

// Faulty logs.

test "a faulty line fails the run, with its number" with scenarios {
  with_tool(() => {
    expect run_command(usual, "0,20\n0,21\n") == failed("order 2")
    expect run_command(usual, "0,20\n60,hot\n") == failed("malformed 2")
    expect run_command("--target 10 --datum 0 --max-gap 60", "0,21\n60,22")
      == failed("unfinished 2")
  })
}

test "a log with no real reading is empty" with scenarios {
  with_tool(() => {
    expect run_command(usual, "# none\n10,\n") == failed("empty")
  })
}

test "a byte-order mark makes the first line malformed" with scenarios {
  with_tool(() => {
    expect run_command(usual, "\u{feff}0,20\n60,20\n") == failed("malformed 1")
  })
}

test "a faulty line after the strike minute or a gap still fails the run" with scenarios {
  with_tool(() => {
    start = each("0,60\n60,60\n", "0,20\n61,20\n")
    expect run_command(usual, "{start}hot\n") == failed("malformed 3")
    expect run_command(usual, "{start}70,121\n") == failed("range 3")
    expect run_command(usual, "{start}60,\n") == failed("order 3")
  })
}

test "a log that's cut in the middle of a number isn't certified" with scenarios {
  with_tool(() => {
    arguments = "--target 15 --datum -10 --max-gap 60"
    expect run_command(arguments, "0,20\n60,-15\n") == pending("12.5", "none")
    expect run_command(arguments, "0,20\n60,-1") == failed("unfinished 2")
  })
}

test "a last reading needs its LF, even after the strike minute, but a comment doesn't"
    with scenarios {
  with_tool(() => {
    arguments = "--target 10 --datum 0 --max-gap 60"
    write_file("slab.txt", "# slab\r\n0,20\r\n60,20\r\n120,20\r")
    expect run_command("{arguments} slab.txt") == failed("unfinished 4")
    expect run_command(usual, "0,20\n60,20\n1") == failed("unfinished 3")
    expect run_command(arguments, "0,21\n60,22\n{each("", "# end", "\r")}") == certified("10.0", 28)
  })
}

// Pours with several sensors.

test "one name gets the longer form, and several columns need the option" with scenarios {
  with_tool(() => {
    expect run_command("{usual} --sensors a", "0,20\n")
      == governed(pending("0.0", "90"), "a", ["a pending 0.0 estimate 90"])
    expect run_command(usual, "0,20,20\n") == failed("malformed 1")
  })
}

test "a backup probe covers a dropout, and the air counts for nothing" with scenarios {
  with_tool(() => {
    write_file("pour.txt", "# probe, air, backup\r\n0,22,-8,20\r\n60,,-9,24\r\n120,18,,\r\n")
    expect run_command("{usual} --sensors north-edge,-,north-edge pour.txt")
      == governed(certified("30.0", 83), "north-edge", ["north-edge certified 30.0 strike 83"])
  })
}

test "the latest strike minute governs a pour, and a sensor may die once it's certified"
    with scenarios {
  log = "0,30,10,10\n60,30,10,10\n120,5,40,40\n180,,40,40\n240,,40,\n"
  with_tool(() => {
    expect run_command("{usual} --sensors edge,core,top", log)
      == governed(certified("30.0", 108), "core", [
        "edge certified 30.0 strike 60",
        "core certified 30.0 strike 108",
        "top certified 30.0 strike 108",
      ])
  })
}

test "the latest estimate governs a pending pour" with scenarios {
  with_tool(() => {
    expect run_command("{usual} --sensors a,b,c", "0,20,25,-1\n60,20,-5,-2\n")
      == governed(pending("0.0", "none"), "b", [
        "a pending 20.0 estimate 90",
        "b pending 10.0 estimate none",
        "c pending 0.0 estimate none",
      ])
  })
}

test "the earliest gap governs a refused pour" with scenarios {
  log = "0,20,20,20\n60,20,20,\n120,20,,20\n180,20,,20\n"
  with_tool(() => {
    expect run_command("--target 100 --datum 0 --max-gap 60 --sensors top,mid,base", log)
      == governed(refused("0.0", 0, 120), "base", [
        "top pending 60.0 estimate 300",
        "mid refused 20.0 gap 60 180",
        "base refused 0.0 gap 0 120",
      ])
  })
}

test "a pour's estimate is no earlier than a certified sensor's strike minute" with scenarios {
  with_tool(() => {
    expect run_command("{usual} --sensors a,b", "0,20,16\n60,20,16\n120,,16\n")
      == governed(pending("20.0", "113"), "a", [
        "a pending 20.0 estimate 90",
        "b certified 30.1 strike 113",
      ])
  })
}

test "a dead sensor refuses a pour only if it's short of the target" with scenarios {
  log = "0,20,5\n60,20,5\n120,,5\n180,,5\n"
  with_tool(() => {
    expect run_command("{usual} --sensors a,b", log) == governed(refused("15.0", 60, 180), "a", [
      "a refused 20.0 gap 60 180",
      "b pending 15.0 estimate 360",
    ])
    expect run_command("--target 20 --datum 0 --max-gap 60 --sensors a,b", log)
      == governed(pending("15.0", "240"), "b", [
        "a certified 20.0 strike 60",
        "b pending 15.0 estimate 240",
      ])
  })
}

test "a pending or refused pour has the least of its sensors' maturities" with scenarios {
  arguments = "--target 100 --datum 0 --max-gap 60 --sensors a,b"
  with_tool(() => {
    expect run_command(arguments, "0,30,5\n60,30,5\n120,1,10\n")
      == governed(pending("12.5", "3390"), "a", [
        "a pending 45.5 estimate 3390",
        "b pending 12.5 estimate 645",
      ])
    expect run_command(arguments, "0,30,5\n60,30,5\n120,,5\n180,,5\n")
      == governed(refused("15.0", 60, 180), "a", [
        "a refused 30.0 gap 60 180",
        "b pending 15.0 estimate 1200",
      ])
  })
}

test "a certified pour has its governing sensor's maturity, even if it isn't the least"
    with scenarios {
  with_tool(() => {
    expect run_command("{usual} --sensors a,b", "0,20,16\n60,20,16\n120,20,16\n")
      == governed(certified("30.1", 113), "b", [
        "a certified 30.0 strike 90",
        "b certified 30.1 strike 113",
      ])
  })
}

test "a pour's line needs a valid field for each column, even a dash's" with scenarios {
  arguments = "--target 10 --datum 0 --max-gap 60 --sensors"
  with_tool(() => {
    expect run_command("{arguments} a,b", "0,20,20\n60,20,20\n120,121\n") == failed("malformed 3")
    expect run_command("{arguments} a,-", "0,20,5\n60,20,5\n30,20,-51\n") == failed("range 3")
  })
}

test "a pour is empty if any sensor has no real reading, and the first such is named"
    with scenarios {
  arguments = "--target 10 --datum 0 --max-gap 60 --sensors"
  with_tool(() => {
    expect run_command("{arguments} core,-,edge,top,core", "0,,,,,20\n60,20,,,,\n")
      == failed("empty edge")
  })
}

// Spikes.

const despiked = "--target 30 --datum 0 --max-gap 120 --max-spike 15"

test "a spike counts as a missed reading, so it can leave a gap" with scenarios {
  with_tool(() => {
    expect run_command(despiked, "0,10\n60,85\n120,10\n180,10\n240,10\n") == certified("30.0", 180)
    expect run_command("{usual} --max-spike 15", "0,10\n60,10\n120,85\n180,10\n")
      == refused("10.0", 60, 180)
  })
}

test "a reading that's exactly S warmer than a neighbour isn't a spike" with scenarios {
  with_tool(() => {
    expect run_command(
      "--target 100 --datum 0 --max-gap 120 --max-spike 15",
      "0,10\n60,25\n120,9.99\n180,25.01\n240,10\n",
    ) == pending("54.9", "511")
  })
}

test "a hot first reading, a cold dip and two equally hot readings all count" with scenarios {
  with_tool(() => {
    expect run_command(
      "--target 200 --datum 0 --max-gap 60 --max-spike 15.5",
      "0,60\n60,20\n120,2\n180,20\n240,50\n300,50\n360,20\n",
    ) == pending("182.0", "414")
  })
}

test "a spike's neighbours are real readings, and leaving it out makes no other spike"
    with scenarios {
  with_tool(() => {
    expect run_command(
      "--target 40 --datum 0 --max-gap 120 --max-spike 15",
      "0,10\n30,30\n60,\n90,50\n120,\n150,10\n",
    ) == certified("40.0", 120)
  })
}

test "a good reading between two cold dips is left out as a spike" with scenarios {
  arguments = "--target 60 --datum 0 --max-gap 60"
  log = "0,20\n60,20\n120,0\n180,20\n240,0\n300,20\n360,20\n"
  with_tool(() => {
    expect run_command(arguments, log) == certified("60.0", 300)
    expect run_command("{arguments} --max-spike 15", log) == refused("30.0", 120, 240)
  })
}

test "each sensor has its own spikes, in the coldest of its probes" with scenarios {
  arguments = "--target 40 --datum 0 --max-gap 120 --max-spike 15 --sensors core,edge,-,edge"
  log = "0,20,10,0,11\n60,85,85,40,12\n120,20,,0,85\n180,20,12,0,13\n240,20,12,0,13\n"
  with_tool(() => {
    expect run_command(arguments, log) == governed(certified("40.0", 205), "edge", [
      "core certified 40.0 strike 120",
      "edge certified 40.0 strike 205",
    ])
  })
}

test "a spike is still checked, and so is S" with scenarios {
  with_tool(() => {
    expect run_command(despiked, "0,10\n60,120.01\n120,10\n") == failed("range 2")
    expect run_command(despiked, "0,10\n60,85.000\n120,10\n") == failed("malformed 2")
    expect run_command(despiked, "0,10\n130,85\n120,10\n") == failed("order 3")
    expect run_command("--target 30 --datum 0 --max-gap 120 --max-spike 0.99", "0,10\n60,10\n")
      == failed("bad-option")
  })
}

// Held readings.

test "a log that's cut just after a spike isn't certified by it" with scenarios {
  with_tool(() => {
    expect run_command(despiked, "0,10\n60,85\n") == pending("0.0", "180")
    expect run_command(despiked, "0,10\n60,85\n120,10\n") == pending("20.0", "180")
    expect run_command(despiked, "0,10\n60,85\n120,85\n") == certified("30.0", 38)
    expect run_command("{despiked} --sensors a,b", "0,10,40\n60,85,40\n120,,40\n")
      == governed(pending("0.0", "180"), "a", [
        "a pending 0.0 estimate 180",
        "b certified 30.0 strike 45",
      ])
  })
}

test "a held reading doesn't bring the estimate forward" with scenarios {
  day = log_of(List.filled_by(24, hour => "{60 * hour},9"))
  arguments = "--datum 0 --max-gap 120 --max-spike 15"
  with_tool(() => {
    expect run_command("--target 1000 {arguments}", "{day}1440,85\n") == pending("207.0", "6667")
    expect run_command("--target 100 {arguments}", "0,10\n60,10\n120,85\n")
      == pending("10.0", "600")
    expect run_command(
      "--target 100 {arguments} --sensors a,b",
      "0,10,10\n60,10,10\n120,25,25.01\n",
    )
      == governed(pending("10.0", "600"), "b", [
        "a pending 27.5 estimate 294",
        "b pending 10.0 estimate 600",
      ])
  })
}

test "a hot reading at the last minute allowed isn't held" with scenarios {
  with_tool(() => {
    expect run_command(despiked, "999940,10\n1000000,85\n") == certified("30.0", 999_978)
  })
}

test "a sensor is pending until more than G minutes after its held reading" with scenarios {
  with_tool(() => {
    log = "0,10\n60,85\n120,\n{each(179, 180)},\n"
    expect run_command(despiked, log) == pending("0.0", "180")
  })
}

test "a gap on either side of a held reading runs from the reading before it to the log's end"
    with scenarios {
  arguments = "--target 100 --datum 0 --max-gap 120 --max-spike 15"
  with_tool(() => {
    expect run_command(arguments, "0,10\n60,10\n120,85\n241,\n") == refused("10.0", 60, 241)
    expect run_command(arguments, "0,10\n60,10\n181,85\n200,\n") == refused("10.0", 60, 200)
    expect run_command(arguments, "0,10\n60,10\n181,85\n") == refused("10.0", 60, 181)
  })
}

test "a refusal after a held reading becomes a certificate if that reading proves to be no spike"
    with scenarios {
  with_tool(() => {
    expect run_command(despiked, "0,10\n60,85\n181,\n") == refused("0.0", 0, 181)
    expect run_command(despiked, "0,10\n60,85\n181,\n182,85\n") == certified("30.0", 38)
  })
}
