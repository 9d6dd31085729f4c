// Tests of the command itself: its report, options, refusals, log and chart. They run the real main
// on a simulated machine. So do those in cases/, which has a file of whole reports for each rule.
import server/scenarios { CommandResult, run_command }

// The guest arrives at 0:00:21, loads for 6 seconds, and is evicted at 0:06:40.
const two_desks = """
  run 1h
  job sums 1000s 50MB
  desktop ann
    present 1 00:06:40-01:00
  desktop bo
  """

pub fn with_tool(scene: fn()) {
  scenarios.run(main, autostart: false, files: [("office", two_desks)], scene)
}

pub fn expect_output(args: Str, office: Str, stdout: Str) {
  with_tool(() => {
    expect run_command(args, input: office) == CommandResult { stdout }
  })
}

fn refusal(message: Str) -> CommandResult {
  CommandResult { exit_code: 2, stderr: "borrow: {message}\n" }
}

test "the report separates useful work from saving, moving and lost progress" with scenarios {
  expected = """
    Finished 1 of 1 job in 0:18:55.

    job    useful   saving   moving     lost  unsaved  stays  finished
    sums  0:16:40  0:00:24  0:00:12  0:01:07  0:00:00      2  day 1 00:18:54

    desktop   useful   saving   moving     lost  unsaved   unused  evictions  typical idle
    ann      0:05:00  0:00:06  0:00:06  0:01:07  0:00:00  0:00:21          1       0:06:40
    bo       0:11:40  0:00:18  0:00:06  0:00:00  0:00:00  0:06:51          0       unknown

    Guests borrowed 0:18:23 of 0:25:35 idle.
    That was 90.7% useful, 2.2% saving, 1.1% moving, 6.1% lost, 0.0% unsaved.
    The network lost 0 and repeated 0 of 406 messages.

    """
  with_tool(() => {
    expect run_command("office --save-every 5m") == CommandResult { stdout: expected }
    expect run_command("- --save-every 5m", input: two_desks).stdout == expected
  })
}

test "the report says why a job isn't finished" with scenarios {
  office = "run 10m\njob long 1000s 50MB\njob huge 1s 1TB\njob late 1s 1KB from 2 09:00\ndesktop a"
  with_tool(() => {
    rows = run_command("- --save-every 5m", input: office).stdout
    expect rows.contains("long  0:05:00  0:00:06  0:00:06  0:00:00  0:04:27      1  no, 30% stored")
    expect rows.contains("0  no, never placed (loads in 27:46:42, needs 55:33:25 idle)\n")
    expect rows.contains("0  no, not yet submitted\n")
  })
}

test "the report writes its counts alike" with scenarios {
  jobs = List.filled_by(1000, id => "job j{id} 1s 1KB\n").join("")
  with_tool(() => {
    many = run_command("-", input: "run 1d\n{jobs}desktop a").stdout
    expect many.starts_with("Finished 1,000 of 1,000 jobs in ")
    expect run_command("-", input: "run 1s\njob a 1s 1KB\ndesktop b").stdout
      .ends_with(" 1 message.\n")
  })
}

test "an owner who never leaves lends nothing" with scenarios {
  office = "run 5m\njob a 1s 1KB\ndesktop b\npresent 1 00:00-24:00"
  with_tool(() => {
    expect run_command("-", input: office).stdout.contains("0:00:00 of 0:00:00 idle.\nThe network")
  })
}

test "the seed alone decides what a lossy network does" with scenarios {
  office = "loss 20%\n{two_desks}"
  with_tool(() => {
    first = run_command("- --seed 5", input: office)
    expect run_command("- --seed 5", input: office) == first
    expect run_command("- --seed 6", input: office) != first
  })
}

test "bad input is refused with its place" with scenarios {
  with_tool(() => {
    expect run_command("missing") == refusal("\"missing\": no such file or folder")
    expect run_command("-", input: "run 1d\nrun 2d") == refusal("-:2: run is given twice")
    expect run_command("-", input: "run 1d") == refusal("-: expected at least one job")

    scenarios.write_file("binary", [u8(0xff)])
    expect run_command("binary") == refusal("binary: this isn't UTF-8 text")

    expect run_command("").exit_code == 2

    soon = run_command("office --save-every soon")
    expect soon.exit_code == 2 and soon.stderr.contains("--save-every takes a length such as 30m")
  })
}

test "a size that isn't whole is refused, with its file and its line" with scenarios {
  with_tool(() => {
    scenarios.write_file("office.txt", "run 1d\njob big 3h 1.5GB\ndesktop ann\n")
    expect run_command("office.txt") == refusal(
      "office.txt:2: expected a size such as 800MB, from 1KB to 1000TB, but found '1.5GB'"
    )
  })
}

test "ten copies are refused" with scenarios {
  with_tool(() => {
    expect run_command("-", input: "run 1d\ncopies 10\njob big 3h 6GB\ndesktop ann\n")
      == refusal("-:2: expected a number of copies from 1 to 9, but found '10'")
  })
}

test "a vault line with more words is refused" with scenarios {
  with_tool(() => {
    expect run_command("-", input: "run 1h\njob big 1h 1GB\ndesktop ann\n  vault yes\n")
      == refusal("-:4: expected nothing after vault")
  })
}

test "the log tells of each start, save and eviction" with scenarios {
  expected = """
    day 1 00:00:21  sums starts on ann from 0:00:00 (expected idle 0:00:19, load 0:00:07, save every 0:05:00)
    day 1 00:05:33  sums is saved at 0:05:00 on bo
    day 1 00:06:40  sums leaves ann at 0:06:07: the owner came back
    day 1 00:06:51  sums starts on bo from 0:05:00 (expected idle 0:06:49, load 0:00:07, save every 0:05:00)
    day 1 00:12:03  sums is saved at 0:10:00 on ann
    day 1 00:17:09  sums is saved at 0:15:00 on ann
    day 1 00:18:54  sums has its result

    """
  with_tool(() => {
    plain = run_command("office --save-every 5m").stdout
    expect run_command("office --save-every 5m --log").stdout == "{expected}\n{plain}"
  })
}

test "the log shows a lone desktop saving to the matchmaker, and no name's control codes"
    with scenarios {
  office = "run 6m\njob su\u{1b}ms 1000s 50MB\ndesktop ann"
  with_tool(() => {
    output = run_command("- --save-every 5m --log --chart", input: office).stdout
    expect output.contains("su\u{fffd}ms is saved at 0:05:00 on the matchmaker\n")
    expect not output.contains("\u{1b}")
  })
}

// Loading and saving take 20 minutes each. The first load begins at 0:50, and the second at 4:05.
test "the chart shows where the time went" with scenarios {
  office = "run 7h40m\njob sums 9h 12GB\ndesktop ann\npresent 1 03:40-04:05"
  with_tool(() => {
    lines =
      run_command("- --save-every 80m --chart", input: office).stdout.lines().map(line => "{line}")
    expect lines[0].starts_with("day 1  0h       3h       6h ")
    expect lines[1] == "ann    ...>AAAAsxx#>AAAAs????s"
    expect lines.has("A  sums")
  })
}

// With this seed, bo's report of ann's save is lost just before bo is unplugged. So the job starts
// again from nothing on cy, which has passed that save by the time that it's heard of.
test "the chart shows work as lost where another desktop had done it already" with scenarios {
  office = """
    run 12h
    loss 30%
    job sums 20h 6GB
    desktop ann
      present 1 02:50:25-24:00
    desktop bo
      present 1 00:00-24:00
      unplugged 1 02:49:24-04:50
    desktop cy
    """
  with_tool(() => {
    output = run_command("- --seed 13 --log --chart", input: office).stdout
    expect output.contains("day 1 04:50:15  sums is saved at 1:18:09 on bo\n")
    expect output.lines().has("cy     .........>xxxAAsAAAAAAAsAAAAAAAAs???")
  })
}

test "the log and the chart come before the report, in that order" with scenarios {
  office = """
    # Two jobs share two desktops.
    run 10h
    job bridge 20h 12GB
    job taxes 1h 50MB from 1 01:00
    job late 1h 1KB from 2 09:00
    desktop ann
      present 1 05:00-06:00  # a meeting
    desktop bob
      present 1 04:00-24:00
    """
  expected = """
    day 1 00:50:11  bridge starts on ann from 0:00:00 (expected idle 0:50:09, load 0:20:02, save every 2:00:00)
    day 1 01:00:01  taxes starts on bob from 0:00:00 (expected idle 0:59:59, load 0:00:07, save every 2:00:00)
    day 1 02:00:12  taxes has its result
    day 1 02:00:13  taxes leaves bob at 1:00:00: it's finished
    day 1 03:30:13  bridge is saved at 2:00:00 on bob
    day 1 05:00:00  bridge leaves ann at 3:29:47: the owner came back
    day 1 06:00:11  bridge starts on ann from 2:00:00 (expected idle 4:59:49, load 0:20:02, save every 2:00:00)
    day 1 08:40:13  bridge is saved at 4:00:00 on bob

    day 1  0h       3h       6h       9h       12h      15h      18h      21h
    ann    ...>AAAAAAsxxxx###>AAAAAAs????
    bob    ...BBB......##################

    # owner   . unused   > moving   s saving   x lost   ? unsaved   A-Z useful work on:
    A  bridge
    B  taxes
    C  late

    Finished 1 of 3 jobs in 10:00:00.

    job      useful   saving   moving     lost  unsaved  stays  finished
    bridge  4:00:00  0:40:02  0:40:02  1:29:47  1:19:47      2  no, 20% stored
    taxes   1:00:00  0:00:06  0:00:06  0:00:00  0:00:00      1  day 1 02:00:12
    late    0:00:00  0:00:00  0:00:00  0:00:00  0:00:00      0  no, not yet submitted

    desktop   useful   saving   moving     lost  unsaved   unused  evictions  typical idle
    ann      4:00:00  0:40:02  0:40:02  1:29:47  1:19:47  0:50:22          1       5:00:00
    bob      1:00:00  0:00:06  0:00:06  0:00:00  0:00:00  2:59:48          0       4:00:00

    Guests borrowed 9:09:50 of 13:00:00 idle.
    That was 54.6% useful, 7.3% saving, 7.3% moving, 16.3% lost, 14.5% unsaved.
    The network lost 0 and repeated 0 of 20,144 messages.

    """
  with_tool(() => {
    scenarios.write_file("office.txt", office)
    expect run_command("office.txt --log --chart --save-every 2h")
      == CommandResult { stdout: expected }
  })
}
