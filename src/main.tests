// These tests run the real main on a simulated machine.
import server/scenarios { CommandResult, run_command }
import ./units { show_length }

// The guest arrives at 0:00:21, loads for 6 seconds, and is evicted at 0:06:40.
const two_desks = """
  run 1h
  job sums 1000s 50MB
  desktop ann
    present 1 00:06:40-01:00
  desktop bo
  """

fn with_tool(scene: fn()) {
  scenarios.run(main, autostart: false, files: [("office", two_desks)], scene)
}

fn expect_output(args: Str, office: Str, stdout: Str) {
  with_tool(() => {
    expect run_command(args, input: office) == CommandResult { stdout }
  })
}

fn refusal(message: Str) -> CommandResult {
  CommandResult { exit_code: 2, stderr: "borrow: {message}\n" }
}

test "the report separates useful work from saving, moving and lost progress" with scenarios {
  expected = """
    Finished 1 of 1 job in 0:18:55.

    job    useful   saving   moving     lost  unsaved  stays  finished
    sums  0:16:40  0:00:24  0:00:12  0:01:07  0:00:00      2  day 1 00:18:54

    desktop   useful   saving   moving     lost  unsaved   unused  evictions  typical idle
    ann      0:05:00  0:00:06  0:00:06  0:01:07  0:00:00  0:00:21          1       0:06:40
    bo       0:11:40  0:00:18  0:00:06  0:00:00  0:00:00  0:06:51          0       unknown

    Guests borrowed 0:18:23 of 0:25:35 idle.
    That was 90.7% useful, 2.2% saving, 1.1% moving, 6.1% lost, 0.0% unsaved.
    The network lost 0 and repeated 0 of 406 messages.

    """
  with_tool(() => {
    expect run_command("office --save-every 5m") == CommandResult { stdout: expected }
    expect run_command("- --save-every 5m", input: two_desks).stdout == expected
  })
}

test "the report says why a job isn't finished" with scenarios {
  office = "run 10m\njob long 1000s 50MB\njob huge 1s 1TB\njob late 1s 1KB from 2 09:00\ndesktop a"
  with_tool(() => {
    rows = run_command("- --save-every 5m", input: office).stdout
    expect rows.contains("long  0:05:00  0:00:06  0:00:06  0:00:00  0:04:27      1  no, 30% stored")
    expect rows.contains("0  no, never placed (loads in 27:46:42, needs 55:33:25 idle)\n")
    expect rows.contains("0  no, not yet submitted\n")
  })
}

test "an owner who never leaves lends nothing" with scenarios {
  office = "run 5m\njob a 1s 1KB\ndesktop b\npresent 1 00:00-24:00"
  with_tool(() => {
    expect run_command("-", input: office).stdout.contains("0:00:00 of 0:00:00 idle.\nThe network")
  })
}

test "the seed alone decides what a lossy network does" with scenarios {
  office = "loss 20%\n{two_desks}"
  with_tool(() => {
    first = run_command("- --seed 5", input: office)
    expect run_command("- --seed 5", input: office) == first
    expect run_command("- --seed 6", input: office) != first
  })
}

test "bad input is refused with its place" with scenarios {
  with_tool(() => {
    expect run_command("missing") == refusal("\"missing\": no such file or folder")
    expect run_command("-", input: "run 1d\nrun 2d") == refusal("-:2: run is given twice")
    expect run_command("-", input: "run 1d") == refusal("-: expected at least one job")

    scenarios.write_file("binary", [u8(0xff)])
    expect run_command("binary") == refusal("binary: this isn't UTF-8 text")

    expect run_command("").exit_code == 2

    soon = run_command("office --save-every soon")
    expect soon.exit_code == 2 and soon.stderr.contains("--save-every takes a length such as 30m")
  })
}

test "the log tells of each start, save and eviction" with scenarios {
  expected = """
    day 1 00:00:21  sums starts on ann from 0:00:00 (expected idle 0:00:19, load 0:00:07, save every 0:05:00)
    day 1 00:05:33  sums is saved at 0:05:00 on bo
    day 1 00:06:40  sums leaves ann at 0:06:07: the owner came back
    day 1 00:06:51  sums starts on bo from 0:05:00 (expected idle 0:06:49, load 0:00:07, save every 0:05:00)
    day 1 00:12:03  sums is saved at 0:10:00 on ann
    day 1 00:17:09  sums is saved at 0:15:00 on ann
    day 1 00:18:54  sums has its result

    """
  with_tool(() => {
    plain = run_command("office --save-every 5m").stdout
    expect run_command("office --save-every 5m --log").stdout == "{expected}\n{plain}"
  })
}

// Loading and saving take 20 minutes each. The first load begins at 0:50, and the second at 4:05.
test "the chart shows where the time went" with scenarios {
  office = "run 7h40m\njob sums 9h 12GB\ndesktop ann\npresent 1 03:40-04:05"
  with_tool(() => {
    lines =
      run_command("- --save-every 80m --chart", input: office).stdout.lines().map(line => "{line}")
    expect lines[0].starts_with("day 1  0h       3h       6h ")
    expect lines[1] == "ann    ...>AAAAsxx#>AAAAs????s"
    expect lines.has("A  sums")
  })
}

// With this seed, bo's report of ann's save is lost just before bo is unplugged. So the job starts
// again from nothing on cy, which has passed that save by the time that it's heard of.
test "the chart shows work as lost where another desktop had done it already" with scenarios {
  office = """
    run 12h
    loss 30%
    job sums 20h 6GB
    desktop ann
      present 1 02:50:25-24:00
    desktop bo
      present 1 00:00-24:00
      unplugged 1 02:49:24-04:50
    desktop cy
    """
  with_tool(() => {
    output = run_command("- --seed 13 --log --chart", input: office).stdout
    expect output.contains("day 1 04:50:15  sums is saved at 1:18:09 on bo\n")
    expect output.lines().has("cy     .........>xxxAAsAAAAAAAsAAAAAAAAs???")
  })
}

test "the log shows a lone desktop saving to the matchmaker, and no name's control codes"
    with scenarios {
  office = "run 6m\njob su\u{1b}ms 1000s 50MB\ndesktop ann"
  with_tool(() => {
    output = run_command("- --save-every 5m --log --chart", input: office).stdout
    expect output.contains("su\u{fffd}ms is saved at 0:05:00 on the matchmaker\n")
    expect not output.contains("\u{1b}")
  })
}

test "the report writes its counts alike" with scenarios {
  jobs = List.filled_by(1000, id => "job j{id} 1s 1KB\n").join("")
  with_tool(() => {
    many = run_command("-", input: "run 1d\n{jobs}desktop a").stdout
    expect many.starts_with("Finished 1,000 of 1,000 jobs in ")
    expect run_command("-", input: "run 1s\njob a 1s 1KB\ndesktop b").stdout
      .ends_with(" 1 message.\n")
  })
}

test "a job that could load but never save leaves the desktop to a smaller one" with scenarios {
  office = """
    run 14d
    job render 40h 200GB
    job taxes 2h 50MB from 3 09:00
    desktop ann
      present 1-14 07:00-21:00
    """
  expected = """
    Finished 1 of 2 jobs in 336:00:00.

    job      useful   saving   moving     lost  unsaved  stays  finished
    render  0:00:00  0:00:00  0:00:00  0:00:00  0:00:00      0  no, never placed (loads in 5:33:22, needs 13:53:25 idle)
    taxes   2:00:00  0:01:06  0:00:06  0:00:00  0:00:00      1  day 3 23:01:22

    desktop   useful   saving   moving     lost  unsaved     unused  evictions  typical idle
    ann      2:00:00  0:01:06  0:00:06  0:00:00  0:00:00  137:58:48          0      10:00:00

    Guests borrowed 2:01:12 of 140:00:00 idle.
    That was 99.0% useful, 0.9% saving, 0.1% moving, 0.0% lost, 0.0% unsaved.
    The network lost 0 and repeated 0 of 121,836 messages.

    """
  expect_output("-", office, expected)
}

// The job is placed 10 seconds into the stretch, and its offer takes one more.
test "a job starts in a stretch that has just what it needs, and stores some work" with scenarios {
  office = """
    run 2d
    job big 10h 12GB from 2 00:00
    desktop ann
      present 1-2 00:00-12:00 12:50:16-00:00
    """
  expected = """
    day 2 12:00:11  big starts on ann from 0:00:00 (expected idle 0:50:05, load 0:20:02, save every 0:44:48)
    day 2 12:45:14  big is saved at 0:05:02 on the matchmaker
    day 2 12:50:16  big leaves ann at 0:10:03: the owner came back

    Finished 0 of 1 job in 48:00:00.

    job   useful   saving   moving     lost  unsaved  stays  finished
    big  0:05:02  0:20:01  0:20:01  0:05:01  0:00:00      1  no, 0% stored

    desktop   useful   saving   moving     lost  unsaved   unused  evictions  typical idle
    ann      0:05:02  0:20:01  0:20:01  0:05:01  0:00:00  0:50:27          1       0:50:16

    Guests borrowed 0:50:05 of 1:40:32 idle.
    That was 10.0% useful, 40.0% saving, 40.0% moving, 10.0% lost, 0.0% unsaved.
    The network lost 0 and repeated 0 of 22,390 messages.

    """
  expect_output("- --log", office, expected)
}

test "a job isn't placed in a stretch that's one second too short" with scenarios {
  office = """
    run 2d
    job big 10h 12GB from 2 00:00
    desktop ann
      present 1-2 00:00-12:00 12:50:15-00:00
    """
  expected = """

    Finished 0 of 1 job in 48:00:00.

    job   useful   saving   moving     lost  unsaved  stays  finished
    big  0:00:00  0:00:00  0:00:00  0:00:00  0:00:00      0  no, never placed (loads in 0:20:02, needs 0:50:05 idle)

    desktop   useful   saving   moving     lost  unsaved   unused  evictions  typical idle
    ann      0:00:00  0:00:00  0:00:00  0:00:00  0:00:00  1:40:30          0       0:50:15

    Guests borrowed 0:00:00 of 1:40:30 idle.
    The network lost 0 and repeated 0 of 17,282 messages.

    """
  expect_output("- --log", office, expected)
}

test "a job with little work needs less of a stretch" with scenarios {
  office = """
    run 2d
    job long 10h 12GB from 2 00:00
    job brief 4m 12GB from 2 00:00
    desktop ann
      present 1-2 00:00-12:00 12:45-00:00
    """
  expected = """
    day 2 12:00:11  brief starts on ann from 0:00:00 (expected idle 0:44:49, load 0:20:02, save every 0:42:22)
    day 2 12:44:12  brief has its result
    day 2 12:44:13  brief leaves ann at 0:04:00: it's finished

    Finished 1 of 2 jobs in 48:00:00.

    job     useful   saving   moving     lost  unsaved  stays  finished
    long   0:00:00  0:00:00  0:00:00  0:00:00  0:00:00      0  no, never placed (loads in 0:20:02, needs 0:50:05 idle)
    brief  0:04:00  0:20:01  0:20:01  0:00:00  0:00:00      1  day 2 12:44:12

    desktop   useful   saving   moving     lost  unsaved   unused  evictions  typical idle
    ann      0:04:00  0:20:01  0:20:01  0:00:00  0:00:00  0:45:58          0       0:45:00

    Guests borrowed 0:44:02 of 1:30:00 idle.
    That was 9.1% useful, 45.5% saving, 45.5% moving, 0.0% lost, 0.0% unsaved.
    The network lost 0 and repeated 0 of 22,353 messages.

    """
  expect_output("- --log", office, expected)
}

test "a job resumes though its keeper drops out during every load" with scenarios {
  outages = List.filled_by(24, hour => "{hour}:00-{hour}:05").join(" ")
  office = """
    run 14d
    job big 60h 60GB
    desktop ann
      present 2 01:00-01:10
    desktop bob
      present 1-14 00:00-12:00 12:00-00:00
      unplugged 2-14 {outages}
    """
  expected = """
    Finished 1 of 1 job in 92:40:39.

    job    useful    saving   moving     lost  unsaved  stays  finished
    big  60:00:00  16:14:43  3:23:57  8:40:20  0:00:00      3  day 4 20:40:38

    desktop    useful    saving   moving     lost  unsaved   unused  evictions  typical idle
    ann      60:00:00  16:14:43  3:23:57  8:40:20  0:00:00  4:11:39          1      25:00:00
    bob       0:00:00   0:00:00  0:00:00  0:00:00  0:00:00  0:00:00          0       unknown

    Guests borrowed 88:19:00 of 92:30:39 idle.
    That was 67.9% useful, 18.4% saving, 3.8% moving, 9.8% lost, 0.0% unsaved.
    big was stranded for 0:06:06 by unplugged keepers.
    The network lost 3,049 and repeated 0 of 238,984 messages.

    """
  expect_output("-", office, expected)
}

test "a load carries on after its lease ran out, though another guest came between" with scenarios {
  office = """
    run 1d
    job big 3h 6GB
    job small 5m 1MB from 1 03:16
    desktop ann
      present 1 03:00-03:10
    desktop bob
      present 1 00:00-12:00 12:00-00:00
      unplugged 1 03:15-03:45
    """
  expected = """
    day 1 00:25:11  big starts on ann from 0:00:00 (expected idle 0:25:09, load 0:10:02, save every 2:00:00)
    day 1 02:45:13  big is saved at 2:00:00 on bob
    day 1 03:00:00  big leaves ann at 2:14:47: the owner came back
    day 1 03:10:11  big starts on ann from 2:00:00 (expected idle 2:59:49, load 0:10:02, save every 2:00:00)
    day 1 03:18:54  big leaves ann at 2:00:00: its lease ran out
    day 1 03:19:01  small starts on ann from 0:00:00 (expected idle 2:50:59, load 0:00:03, save every 2:00:00)
    day 1 03:24:04  small has its result
    day 1 03:24:05  small leaves ann at 0:05:00: it's finished
    day 1 03:45:11  big starts on ann from 2:00:00 (expected idle 2:24:49, load 0:10:02, save every 2:00:00)
    day 1 05:00:24  big has its result

    Finished 2 of 2 jobs in 5:00:25.

    job     useful   saving   moving     lost  unsaved  stays  finished
    big    3:00:00  0:20:02  0:23:57  0:14:47  0:00:00      3  day 1 05:00:24
    small  0:05:00  0:00:02  0:00:02  0:00:00  0:00:00      1  day 1 03:24:04

    desktop   useful   saving   moving     lost  unsaved   unused  evictions  typical idle
    ann      3:05:00  0:20:04  0:23:59  0:14:47  0:00:00  0:46:35          1       3:00:00
    bob      0:00:00  0:00:00  0:00:00  0:00:00  0:00:00  0:00:00          0       unknown

    Guests borrowed 4:03:50 of 4:50:25 idle.
    That was 75.9% useful, 8.2% saving, 9.8% moving, 6.1% lost, 0.0% unsaved.
    big was stranded for 0:26:06 by unplugged keepers.
    The network lost 415 and repeated 0 of 10,120 messages.

    """
  expect_output("- --log --save-every 2h", office, expected)
}

test "a load carries on after an eviction" with scenarios {
  office = """
    run 1d
    job big 3h 6GB
    desktop ann
      present 1 03:00-03:10 03:15-03:20
    desktop bob
      present 1 00:00-12:00 12:00-00:00
    """
  expected = """
    day 1 00:25:11  big starts on ann from 0:00:00 (expected idle 0:25:09, load 0:10:02, save every 2:00:00)
    day 1 02:45:13  big is saved at 2:00:00 on bob
    day 1 03:00:00  big leaves ann at 2:14:47: the owner came back
    day 1 03:10:11  big starts on ann from 2:00:00 (expected idle 2:59:49, load 0:10:02, save every 2:00:00)
    day 1 03:15:00  big leaves ann at 2:00:00: the owner came back
    day 1 03:25:01  big starts on ann from 2:00:00 (expected idle 2:54:59, load 0:10:02, save every 2:00:00)
    day 1 04:40:15  big has its result

    Finished 1 of 1 job in 4:40:16.

    job   useful   saving   moving     lost  unsaved  stays  finished
    big  3:00:00  0:20:02  0:20:04  0:14:47  0:00:00      3  day 1 04:40:15

    desktop   useful   saving   moving     lost  unsaved   unused  evictions  typical idle
    ann      3:00:00  0:20:02  0:20:04  0:14:47  0:00:00  0:30:23          2       0:05:00
    bob      0:00:00  0:00:00  0:00:00  0:00:00  0:00:00  0:00:00          0       unknown

    Guests borrowed 3:54:53 of 4:25:16 idle.
    That was 76.6% useful, 8.5% saving, 8.5% moving, 6.3% lost, 0.0% unsaved.
    The network lost 0 and repeated 0 of 9,595 messages.

    """
  expect_output("- --log --save-every 2h", office, expected)
}

test "a load of a newer checkpoint fetches everything" with scenarios {
  office = """
    run 1d
    job big 5h 6GB
    desktop ann
      present 1 03:00-03:10 03:15-06:30
    desktop bob
      present 1 00:00-12:00 12:00-00:00
    desktop cy
      present 1 00:00-03:15 06:15-00:00
    """
  expected = """
    day 1 00:25:11  big starts on ann from 0:00:00 (expected idle 0:25:09, load 0:10:02, save every 2:00:00)
    day 1 02:45:13  big is saved at 2:00:00 on bob
    day 1 03:00:00  big leaves ann at 2:14:47: the owner came back
    day 1 03:10:11  big starts on ann from 2:00:00 (expected idle 2:59:49, load 0:10:02, save every 2:00:00)
    day 1 03:15:00  big leaves ann at 2:00:00: the owner came back
    day 1 03:40:11  big starts on cy from 2:00:00 (expected idle 0:25:09, load 0:10:02, save every 2:00:00)
    day 1 06:00:13  big is saved at 4:00:00 on ann
    day 1 06:15:00  big leaves cy at 4:14:47: the owner came back
    day 1 06:35:01  big starts on ann from 4:00:00 (expected idle 2:54:59, load 0:10:02, save every 2:00:00)
    day 1 07:55:02  big has its result

    Finished 1 of 1 job in 7:55:03.

    job   useful   saving   moving     lost  unsaved  stays  finished
    big  5:00:00  0:30:03  0:34:52  0:29:34  0:00:00      4  day 1 07:55:02

    desktop   useful   saving   moving     lost  unsaved   unused  evictions  typical idle
    ann      3:00:00  0:20:02  0:24:51  0:14:47  0:00:00  0:30:23          2       0:05:00
    bob      0:00:00  0:00:00  0:00:00  0:00:00  0:00:00  0:00:00          0       unknown
    cy       2:00:00  0:10:01  0:10:01  0:14:47  0:00:00  0:25:11          1       3:00:00

    Guests borrowed 6:34:29 of 7:30:03 idle.
    That was 76.0% useful, 7.6% saving, 8.8% moving, 7.5% lost, 0.0% unsaved.
    The network lost 0 and repeated 0 of 17,523 messages.

    """
  expect_output("- --log --save-every 2h", office, expected)
}

test "the report says how long a laptop kept a job's only checkpoint away" with scenarios {
  office = """
    run 7d
    job model 40h 2GB
    desktop ann
      present 1-7 09:00-17:00
    desktop laptop
      present 1-7 00:00-24:00
      unplugged 1 09:00-24:00
      unplugged 2-7 00:00-24:00
    desktop cy
      present 1-7 08:00-18:00
    """
  expected = """
    Finished 0 of 1 job in 168:00:00.

    job     useful   saving   moving     lost  unsaved  stays  finished
    model  7:04:46  0:43:15  0:03:21  1:00:07  0:00:00      1  no, 17% stored

    desktop   useful   saving   moving     lost  unsaved     unused  evictions  typical idle
    ann      7:04:46  0:43:15  0:03:21  1:00:07  0:00:00  103:08:31          1      16:00:00
    laptop   0:00:00  0:00:00  0:00:00  0:00:00  0:00:00    0:00:00          0       unknown
    cy       0:00:00  0:00:00  0:00:00  0:00:00  0:00:00   98:00:00          0      14:00:00

    Guests borrowed 8:51:29 of 210:00:00 idle.
    That was 79.9% useful, 8.1% saving, 0.6% moving, 11.3% lost, 0.0% unsaved.
    model was stranded for 159:00:00 by unplugged keepers.
    The network lost 57,241 and repeated 0 of 190,240 messages.

    """
  expect_output("-", office, expected)
}

// Each job saves once, to the next desktop, and is then evicted for good.
test "stranded jobs are listed in the file's order, and with no control codes" with scenarios {
  office = """
    run 1h
    job su\u{1b}ms 9h 1MB
    job taxes 9h 1MB
    desktop ann
      present 1 00:09-24:00
    desktop bob
      present 1 00:00-24:00
      unplugged 1 00:40-24:00
    desktop cy
      present 1 00:09-24:00
    desktop di
      present 1 00:00-24:00
      unplugged 1 00:08-00:20 00:30-00:31
    """
  expected = """
    unsaved.
    su\u{fffd}ms was stranded for 0:20:00 by unplugged keepers.
    taxes was stranded for 0:12:00 by unplugged keepers.
    The network
    """
  with_tool(() => {
    expect run_command("- --save-every 5m", input: office).stdout.contains(expected)
  })
}

test "with two copies, a job carries on after the laptop has gone home" with scenarios {
  office = """
    run 7d
    copies 2
    job model 40h 2GB
    desktop ann
      present 1-7 09:00-17:00
    desktop laptop
      present 1-7 00:00-24:00
      unplugged 1 09:00-24:00
      unplugged 2-7 00:00-24:00
    desktop cy
      present 1-7 08:00-18:00
    """
  expected = """
    Finished 1 of 1 job in 69:26:00.

    job      useful   saving   moving     lost  unsaved  stays  finished
    model  40:00:00  3:17:21  0:13:24  1:46:11  0:00:00      4  day 3 21:25:59

    desktop    useful   saving   moving     lost  unsaved    unused  evictions  typical idle
    ann      40:00:00  3:17:21  0:13:24  1:46:11  0:00:00   0:09:04          3      16:00:00
    laptop    0:00:00  0:00:00  0:00:00  0:00:00  0:00:00   0:00:00          0       unknown
    cy        0:00:00  0:00:00  0:00:00  0:00:00  0:00:00  39:26:00          0      14:00:00

    Guests borrowed 45:16:56 of 84:52:00 idle.
    That was 88.3% useful, 7.3% saving, 0.5% moving, 3.9% lost, 0.0% unsaved.
    The network lost 21,757 and repeated 0 of 121,816 messages.

    """
  expect_output("-", office, expected)
}

test "a save goes to the matchmaker alone while too few peers are in touch" with scenarios {
  office = """
    run 1d
    copies 2
    job big 7h 6GB
    desktop ann
      present 1-7 00:00-24:00
    desktop bob
    desktop cy
      present 1-7 00:00-24:00
      unplugged 1 04:00-06:00
    """
  expected = """
    day 1 00:25:11  big starts on bob from 0:00:00 (expected idle 0:25:09, load 0:10:02, save every 2:00:00)
    day 1 02:45:13  big is saved at 2:00:00 on ann, cy
    day 1 04:55:13  big is saved at 4:00:00 on the matchmaker
    day 1 07:05:15  big is saved at 6:00:00 on ann, cy
    day 1 08:15:15  big has its result

    Finished 1 of 1 job in 8:15:16.

    job   useful   saving   moving     lost  unsaved  stays  finished
    big  7:00:00  0:40:04  0:10:01  0:00:00  0:00:00      1  day 1 08:15:15

    desktop   useful   saving   moving     lost  unsaved   unused  evictions  typical idle
    ann      0:00:00  0:00:00  0:00:00  0:00:00  0:00:00  0:00:00          0       unknown
    bob      7:00:00  0:40:04  0:10:01  0:00:00  0:00:00  0:25:11          0       unknown
    cy       0:00:00  0:00:00  0:00:00  0:00:00  0:00:00  0:00:00          0       unknown

    Guests borrowed 7:50:05 of 8:15:16 idle.
    That was 89.3% useful, 8.5% saving, 2.1% moving, 0.0% lost, 0.0% unsaved.
    The network lost 720 and repeated 0 of 20,160 messages.

    """
  expect_output("- --log --save-every 2h", office, expected)
}

test "a copy whose keeper falls silent starts again at the next desktop" with scenarios {
  office = """
    run 1d
    copies 2
    job big 3h 6GB
    desktop ann
    desktop bob
      present 1-7 00:00-24:00
      unplugged 1 02:40-04:00
    desktop cy
      present 1-7 00:00-24:00
    desktop di
      present 1-7 00:00-24:00
    """
  expected = """
    day 1 00:25:11  big starts on ann from 0:00:00 (expected idle 0:25:09, load 0:10:02, save every 2:00:00)
    day 1 02:51:54  big is saved at 2:00:00 on cy, di
    day 1 04:01:54  big has its result

    Finished 1 of 1 job in 4:01:55.

    job   useful   saving   moving     lost  unsaved  stays  finished
    big  3:00:00  0:26:43  0:10:01  0:00:00  0:00:00      1  day 1 04:01:54

    desktop   useful   saving   moving     lost  unsaved   unused  evictions  typical idle
    ann      3:00:00  0:26:43  0:10:01  0:00:00  0:00:00  0:25:11          0       unknown
    bob      0:00:00  0:00:00  0:00:00  0:00:00  0:00:00  0:00:00          0       unknown
    cy       0:00:00  0:00:00  0:00:00  0:00:00  0:00:00  0:00:00          0       unknown
    di       0:00:00  0:00:00  0:00:00  0:00:00  0:00:00  0:00:00          0       unknown

    Guests borrowed 3:36:44 of 4:01:55 idle.
    That was 83.1% useful, 12.3% saving, 4.6% moving, 0.0% lost, 0.0% unsaved.
    The network lost 594 and repeated 0 of 12,610 messages.

    """
  expect_output("- --log --save-every 2h", office, expected)
}

test "a checkpoint that reached only one of two keepers doesn't count" with scenarios {
  office = """
    run 1d
    copies 2
    job big 5h 6GB
    desktop ann
      present 1 04:58-05:10
    desktop bob
      present 1-7 00:00-24:00
    desktop cy
      present 1-7 00:00-24:00
      unplugged 1 04:50-05:05
    desktop di
      present 1-7 00:00-24:00
    """
  expected = """
    day 1 00:25:11  big starts on ann from 0:00:00 (expected idle 0:25:09, load 0:10:02, save every 2:00:00)
    day 1 02:45:13  big is saved at 2:00:00 on bob, cy
    day 1 04:58:00  big leaves ann at 4:00:00: the owner came back
    day 1 05:10:11  big starts on ann from 2:00:00 (expected idle 4:57:49, load 0:10:02, save every 2:00:00)
    day 1 07:30:13  big is saved at 4:00:00 on bob, cy
    day 1 08:40:13  big has its result

    Finished 1 of 1 job in 8:40:14.

    job   useful   saving   moving     lost  unsaved  stays  finished
    big  5:00:00  0:42:50  0:20:02  2:00:00  0:00:00      2  day 1 08:40:13

    desktop   useful   saving   moving     lost  unsaved   unused  evictions  typical idle
    ann      5:00:00  0:42:50  0:20:02  2:00:00  0:00:00  0:25:22          1       4:58:00
    bob      0:00:00  0:00:00  0:00:00  0:00:00  0:00:00  0:00:00          0       unknown
    cy       0:00:00  0:00:00  0:00:00  0:00:00  0:00:00  0:00:00          0       unknown
    di       0:00:00  0:00:00  0:00:00  0:00:00  0:00:00  0:00:00          0       unknown

    Guests borrowed 8:02:52 of 8:28:14 idle.
    That was 62.1% useful, 8.9% saving, 4.1% moving, 24.9% lost, 0.0% unsaved.
    The network lost 214 and repeated 0 of 26,425 messages.

    """
  expect_output("- --log --save-every 2h", office, expected)
}

test "a guest stays when its keeper falls silent, and loads the rest from another" with scenarios {
  office = """
    run 1d
    copies 2
    job big 3h 6GB
    desktop ann
      present 1 03:00-03:10
    desktop bob
      present 1-7 00:00-24:00
      unplugged 1 03:15-03:45
    desktop cy
      present 1-7 00:00-24:00
    """
  expected = """
    day 1 00:25:11  big starts on ann from 0:00:00 (expected idle 0:25:09, load 0:10:02, save every 2:00:00)
    day 1 02:45:13  big is saved at 2:00:00 on bob, cy
    day 1 03:00:00  big leaves ann at 2:14:47: the owner came back
    day 1 03:10:11  big starts on ann from 2:00:00 (expected idle 2:59:49, load 0:10:02, save every 2:00:00)
    day 1 04:32:16  big has its result

    Finished 1 of 1 job in 4:32:17.

    job   useful   saving   moving     lost  unsaved  stays  finished
    big  3:00:00  0:20:02  0:22:06  0:14:47  0:00:00      2  day 1 04:32:16

    desktop   useful   saving   moving     lost  unsaved   unused  evictions  typical idle
    ann      3:00:00  0:20:02  0:22:06  0:14:47  0:00:00  0:25:22          1       3:00:00
    bob      0:00:00  0:00:00  0:00:00  0:00:00  0:00:00  0:00:00          0       unknown
    cy       0:00:00  0:00:00  0:00:00  0:00:00  0:00:00  0:00:00          0       unknown

    Guests borrowed 3:56:55 of 4:22:17 idle.
    That was 76.0% useful, 8.5% saving, 9.3% moving, 6.2% lost, 0.0% unsaved.
    The network lost 304 and repeated 0 of 12,465 messages.

    """
  expect_output("- --log --save-every 2h", office, expected)
}

test "a job is stranded only while all of its keepers are unplugged" with scenarios {
  office = """
    run 1d
    copies 2
    job big 3h 6GB
    desktop ann
      present 1 03:00-24:00
    desktop bob
      present 1-7 00:00-24:00
      unplugged 1 02:50-04:00
    desktop cy
      present 1 00:00-04:30
      unplugged 1 03:20-05:00
    """
  expected = """
    day 1 00:25:11  big starts on ann from 0:00:00 (expected idle 0:25:09, load 0:10:02, save every 2:00:00)
    day 1 02:45:13  big is saved at 2:00:00 on bob, cy
    day 1 03:00:00  big leaves ann at 2:14:47: the owner came back
    day 1 05:00:11  big starts on cy from 2:00:00 (expected idle 0:30:09, load 0:10:02, save every 2:00:00)
    day 1 06:20:12  big has its result

    Finished 1 of 1 job in 6:20:13.

    job   useful   saving   moving     lost  unsaved  stays  finished
    big  3:00:00  0:20:02  0:20:02  0:14:47  0:00:00      2  day 1 06:20:12

    desktop   useful   saving   moving     lost  unsaved   unused  evictions  typical idle
    ann      2:00:00  0:10:01  0:10:01  0:14:47  0:00:00  0:25:11          1       3:00:00
    bob      0:00:00  0:00:00  0:00:00  0:00:00  0:00:00  0:00:00          0       unknown
    cy       1:00:00  0:10:01  0:10:01  0:00:00  0:00:00  0:30:11          0       unknown

    Guests borrowed 3:54:51 of 4:50:13 idle.
    That was 76.6% useful, 8.5% saving, 8.5% moving, 6.3% lost, 0.0% unsaved.
    big was stranded for 0:40:00 by unplugged keepers.
    The network lost 1,020 and repeated 0 of 13,071 messages.

    """
  expect_output("- --log --save-every 2h", office, expected)
}

test "ten copies are refused" with scenarios {
  with_tool(() => {
    expect run_command("-", input: "run 1d\ncopies 10\njob big 3h 6GB\ndesktop ann\n")
      == refusal("-:2: expected a number of copies from 1 to 9, but found '10'")
  })
}

test "a save goes to a vault, and not to the laptop that's next in the file" with scenarios {
  office = """
    run 6h
    job big 3h 600MB
    desktop ann
      present 1 02:30-24:00
    desktop laptop
      present 1 00:00-24:00
      unplugged 1 02:20-24:00
    desktop bob
      present 1 00:00-02:00
    desktop tower
      vault
      present 1 00:00-24:00
    """
  expected = """
    day 1 00:02:41  big starts on ann from 0:00:00 (expected idle 0:02:39, load 0:01:02, save every 1:00:00)
    day 1 01:04:43  big is saved at 1:00:00 on tower
    day 1 02:05:44  big is saved at 2:00:00 on tower
    day 1 02:30:00  big leaves ann at 2:24:16: the owner came back
    day 1 02:30:11  big starts on bob from 2:00:00 (expected idle 0:30:09, load 0:01:02, save every 1:00:00)
    day 1 03:32:12  big has its result

    Finished 1 of 1 job in 3:32:13.

    job   useful   saving   moving     lost  unsaved  stays  finished
    big  3:00:00  0:03:03  0:02:02  0:24:16  0:00:00      2  day 1 03:32:12

    desktop   useful   saving   moving     lost  unsaved   unused  evictions  typical idle
    ann      2:00:00  0:02:02  0:01:01  0:24:16  0:00:00  0:02:41          1       2:30:00
    laptop   0:00:00  0:00:00  0:00:00  0:00:00  0:00:00  0:00:00          0       unknown
    bob      1:00:00  0:01:01  0:01:01  0:00:00  0:00:00  0:30:11          0       unknown
    tower    0:00:00  0:00:00  0:00:00  0:00:00  0:00:00  0:00:00          0       unknown

    Guests borrowed 3:29:21 of 4:02:13 idle.
    That was 86.0% useful, 1.5% saving, 1.0% moving, 11.6% lost, 0.0% unsaved.
    The network lost 434 and repeated 0 of 6,970 messages.

    """
  expect_output("- --log --save-every 1h", office, expected)
}

test "a save goes to the first vault in touch, and one that comes back gets the next"
    with scenarios {
  office = """
    run 6h
    job big 3h30m 600MB
    desktop attic
      present 1 00:00-24:00
      vault
      unplugged 1 01:30-02:30
    desktop ann
    desktop bob
      present 1 00:00-24:00
    desktop tower
      present 1 00:00-24:00
      vault
    """
  expected = """
    day 1 00:02:41  big starts on ann from 0:00:00 (expected idle 0:02:39, load 0:01:02, save every 1:00:00)
    day 1 01:04:43  big is saved at 1:00:00 on attic
    day 1 02:05:44  big is saved at 2:00:00 on tower
    day 1 03:06:45  big is saved at 3:00:00 on attic
    day 1 03:37:45  big has its result

    Finished 1 of 1 job in 3:37:46.

    job   useful   saving   moving     lost  unsaved  stays  finished
    big  3:30:00  0:04:04  0:01:01  0:00:00  0:00:00      1  day 1 03:37:45

    desktop   useful   saving   moving     lost  unsaved   unused  evictions  typical idle
    attic    0:00:00  0:00:00  0:00:00  0:00:00  0:00:00  0:00:00          0       unknown
    ann      3:30:00  0:04:04  0:01:01  0:00:00  0:00:00  0:02:41          0       unknown
    bob      0:00:00  0:00:00  0:00:00  0:00:00  0:00:00  0:00:00          0       unknown
    tower    0:00:00  0:00:00  0:00:00  0:00:00  0:00:00  0:00:00          0       unknown

    Guests borrowed 3:35:05 of 3:37:46 idle.
    That was 97.6% useful, 1.9% saving, 0.5% moving, 0.0% lost, 0.0% unsaved.
    The network lost 360 and repeated 0 of 7,136 messages.

    """
  expect_output("- --log --save-every 1h", office, expected)
}

test "copies that the vaults can't take go to the desktops after the host" with scenarios {
  office = """
    run 4h
    copies 3
    job big 2h30m 600MB
    desktop bob
      present 1 00:00-24:00
    desktop cy
      present 1 00:00-24:00
    desktop ann
    desktop tower
      vault
      present 1 00:00-24:00
      unplugged 1 01:30-24:00
    desktop dee
      present 1 00:00-24:00
    """
  expected = """
    day 1 00:02:41  big starts on ann from 0:00:00 (expected idle 0:02:39, load 0:01:02, save every 1:00:00)
    day 1 01:04:43  big is saved at 1:00:00 on bob, tower, dee
    day 1 02:05:44  big is saved at 2:00:00 on bob, cy, dee
    day 1 02:36:44  big has its result

    Finished 1 of 1 job in 2:36:45.

    job   useful   saving   moving     lost  unsaved  stays  finished
    big  2:30:00  0:03:03  0:01:01  0:00:00  0:00:00      1  day 1 02:36:44

    desktop   useful   saving   moving     lost  unsaved   unused  evictions  typical idle
    bob      0:00:00  0:00:00  0:00:00  0:00:00  0:00:00  0:00:00          0       unknown
    cy       0:00:00  0:00:00  0:00:00  0:00:00  0:00:00  0:00:00          0       unknown
    ann      2:30:00  0:03:03  0:01:01  0:00:00  0:00:00  0:02:41          0       unknown
    tower    0:00:00  0:00:00  0:00:00  0:00:00  0:00:00  0:00:00          0       unknown
    dee      0:00:00  0:00:00  0:00:00  0:00:00  0:00:00  0:00:00          0       unknown

    Guests borrowed 2:34:04 of 2:36:45 idle.
    That was 97.4% useful, 2.0% saving, 0.7% moving, 0.0% lost, 0.0% unsaved.
    The network lost 401 and repeated 0 of 6,617 messages.

    """
  expect_output("- --log --save-every 1h", office, expected)
}

test "a save whose vault falls silent starts again at the desktop after the host" with scenarios {
  office = """
    run 5h
    job big 2h30m 6GB
    desktop ann
    desktop bob
      present 1 00:00-24:00
    desktop tower
      vault
      present 1 00:00-24:00
      unplugged 1 01:40-01:45
    """
  expected = """
    day 1 00:25:11  big starts on ann from 0:00:00 (expected idle 0:25:09, load 0:10:02, save every 1:00:00)
    day 1 01:51:54  big is saved at 1:00:00 on bob
    day 1 03:01:55  big is saved at 2:00:00 on tower
    day 1 03:41:55  big has its result

    Finished 1 of 1 job in 3:41:56.

    job   useful   saving   moving     lost  unsaved  stays  finished
    big  2:30:00  0:36:44  0:10:01  0:00:00  0:00:00      1  day 1 03:41:55

    desktop   useful   saving   moving     lost  unsaved   unused  evictions  typical idle
    ann      2:30:00  0:36:44  0:10:01  0:00:00  0:00:00  0:25:11          0       unknown
    bob      0:00:00  0:00:00  0:00:00  0:00:00  0:00:00  0:00:00          0       unknown
    tower    0:00:00  0:00:00  0:00:00  0:00:00  0:00:00  0:00:00          0       unknown

    Guests borrowed 3:16:45 of 3:41:56 idle.
    That was 76.2% useful, 18.7% saving, 5.1% moving, 0.0% lost, 0.0% unsaved.
    The network lost 144 and repeated 0 of 10,680 messages.

    """
  expect_output("- --log --save-every 1h", office, expected)
}

test "a silent vault's copy starts again after the save's last keeper" with scenarios {
  office = """
    run 5h
    copies 2
    job big 2h30m 6GB
    desktop ann
    desktop bob
      present 1 00:00-24:00
    desktop cy
      present 1 00:00-24:00
    desktop tower
      vault
      present 1 00:00-24:00
      unplugged 1 01:40-01:45
    """
  expected = """
    day 1 00:25:11  big starts on ann from 0:00:00 (expected idle 0:25:09, load 0:10:02, save every 1:00:00)
    day 1 01:51:54  big is saved at 1:00:00 on bob, cy
    day 1 03:01:55  big is saved at 2:00:00 on bob, tower
    day 1 03:41:55  big has its result

    Finished 1 of 1 job in 3:41:56.

    job   useful   saving   moving     lost  unsaved  stays  finished
    big  2:30:00  0:36:44  0:10:01  0:00:00  0:00:00      1  day 1 03:41:55

    desktop   useful   saving   moving     lost  unsaved   unused  evictions  typical idle
    ann      2:30:00  0:36:44  0:10:01  0:00:00  0:00:00  0:25:11          0       unknown
    bob      0:00:00  0:00:00  0:00:00  0:00:00  0:00:00  0:00:00          0       unknown
    cy       0:00:00  0:00:00  0:00:00  0:00:00  0:00:00  0:00:00          0       unknown
    tower    0:00:00  0:00:00  0:00:00  0:00:00  0:00:00  0:00:00          0       unknown

    Guests borrowed 3:16:45 of 3:41:56 idle.
    That was 76.2% useful, 18.7% saving, 5.1% moving, 0.0% lost, 0.0% unsaved.
    The network lost 144 and repeated 0 of 14,420 messages.

    """
  expect_output("- --log --save-every 1h", office, expected)
}

test "a vault takes a guest like any other desktop, and may be marked twice" with scenarios {
  office = """
    run 4h
    job big 1h45m 600MB
    desktop ann
      present 1 01:30-24:00
    desktop bob
      present 1 00:00-24:00
    desktop tower
      vault
      vault
      present 1 00:00-01:00
    """
  expected = """
    day 1 00:02:41  big starts on ann from 0:00:00 (expected idle 0:02:39, load 0:01:02, save every 1:00:00)
    day 1 01:04:43  big is saved at 1:00:00 on tower
    day 1 01:30:00  big leaves ann at 1:25:17: the owner came back
    day 1 01:30:11  big starts on tower from 1:00:00 (expected idle 0:30:09, load 0:01:02, save every 1:00:00)
    day 1 02:17:12  big has its result

    Finished 1 of 1 job in 2:17:13.

    job   useful   saving   moving     lost  unsaved  stays  finished
    big  1:45:00  0:02:02  0:02:02  0:25:17  0:00:00      2  day 1 02:17:12

    desktop   useful   saving   moving     lost  unsaved   unused  evictions  typical idle
    ann      1:00:00  0:01:01  0:01:01  0:25:17  0:00:00  0:02:41          1       1:30:00
    bob      0:00:00  0:00:00  0:00:00  0:00:00  0:00:00  0:00:00          0       unknown
    tower    0:45:00  0:01:01  0:01:01  0:00:00  0:00:00  0:30:11          0       unknown

    Guests borrowed 2:14:21 of 2:47:13 idle.
    That was 78.2% useful, 1.5% saving, 1.5% moving, 18.8% lost, 0.0% unsaved.
    The network lost 0 and repeated 0 of 3,649 messages.

    """
  expect_output("- --log --save-every 1h", office, expected)
}

test "a save that runs out of keepers goes to the matchmaker, though the first vault is back"
    with scenarios {
  office = """
    run 5h
    job big 2h30m 6GB
    desktop attic
      vault
      present 1 00:00-24:00
      unplugged 1 01:30-01:38
    desktop ann
    desktop tower
      vault
      present 1 00:00-24:00
      unplugged 1 01:40-24:00
    """
  expected = """
    day 1 00:25:11  big starts on ann from 0:00:00 (expected idle 0:25:09, load 0:10:02, save every 1:00:00)
    day 1 01:51:53  big is saved at 1:00:00 on the matchmaker
    day 1 03:01:55  big is saved at 2:00:00 on attic
    day 1 03:41:55  big has its result

    Finished 1 of 1 job in 3:41:56.

    job   useful   saving   moving     lost  unsaved  stays  finished
    big  2:30:00  0:36:44  0:10:01  0:00:00  0:00:00      1  day 1 03:41:55

    desktop   useful   saving   moving     lost  unsaved   unused  evictions  typical idle
    attic    0:00:00  0:00:00  0:00:00  0:00:00  0:00:00  0:00:00          0       unknown
    ann      2:30:00  0:36:44  0:10:01  0:00:00  0:00:00  0:25:11          0       unknown
    tower    0:00:00  0:00:00  0:00:00  0:00:00  0:00:00  0:00:00          0       unknown

    Guests borrowed 3:16:45 of 3:41:56 idle.
    That was 76.2% useful, 18.7% saving, 5.1% moving, 0.0% lost, 0.0% unsaved.
    The network lost 894 and repeated 0 of 10,676 messages.

    """
  expect_output("- --log --save-every 1h", office, expected)
}

test "a vault line with more words is refused" with scenarios {
  with_tool(() => {
    expect run_command("-", input: "run 1h\njob big 1h 1GB\ndesktop ann\n  vault yes\n")
      == refusal("-:4: expected nothing after vault")
  })
}

test "a guest that has time to finish doesn't save first" with scenarios {
  office = """
    run 60d
    job a 5m10s 12GB from 3 00:00
    desktop ann
      present 1-60 00:00-12:00 12:45:30-24:00
    """
  expected = """
    day 3 12:00:11  a starts on ann from 0:00:00 (expected idle 0:45:19, load 0:20:02, save every 0:42:37)
    day 3 12:45:22  a has its result

    Finished 1 of 1 job in 60:45:23.

    job   useful   saving   moving     lost  unsaved  stays  finished
    a    0:05:10  0:20:01  0:20:01  0:00:00  0:00:00      1  day 3 12:45:22

    desktop   useful   saving   moving     lost  unsaved   unused  evictions  typical idle
    ann      0:05:10  0:20:01  0:20:01  0:00:00  0:00:00  1:31:11          0       0:45:30

    Guests borrowed 0:45:12 of 2:16:23 idle.
    That was 11.4% useful, 44.3% saving, 44.3% moving, 0.0% lost, 0.0% unsaved.
    The network lost 0 and repeated 0 of 26,951 messages.

    """
  expect_output("- --log", office, expected)
}

test "a guest skips its last save if it can just finish, and not if it's a second short"
    with scenarios {
  office = """
    run 5d
    job a 20m 12GB from 3 00:00
    job b 20m 12GB from 3 00:00
    desktop ann
      present 1-5 00:00-12:00 13:00:14-24:00
    desktop bob
      present 1-5 00:00-12:00 13:00:13-24:00
    """
  expected = """
    day 3 12:00:11  a starts on ann from 0:00:00 (expected idle 1:00:03, load 0:20:02, save every 0:49:03)
    day 3 12:00:11  b starts on bob from 0:00:00 (expected idle 1:00:02, load 0:20:02, save every 0:49:03)
    day 3 12:55:12  b is saved at 0:14:59 on ann
    day 3 13:00:12  a has its result
    day 3 13:00:13  a leaves ann at 0:20:00: it's finished
    day 3 13:00:13  b leaves bob at 0:20:00: the owner came back
    day 4 12:00:11  b starts on ann from 0:14:59 (expected idle 1:00:03, load 0:20:02, save every 0:49:03)
    day 4 12:45:13  b has its result

    Finished 2 of 2 jobs in 84:45:14.

    job   useful   saving   moving     lost  unsaved  stays  finished
    a    0:20:00  0:20:01  0:20:01  0:00:00  0:00:00      1  day 3 13:00:12
    b    0:20:00  0:40:02  0:40:02  0:05:01  0:00:00      2  day 4 12:45:13

    desktop   useful   saving   moving     lost  unsaved   unused  evictions  typical idle
    ann      0:25:01  0:40:02  0:40:02  0:00:00  0:00:00  2:00:51          0       1:00:14
    bob      0:14:59  0:20:01  0:20:01  0:05:01  0:00:00  2:45:51          1       1:00:13

    Guests borrowed 2:45:07 of 7:31:49 idle.
    That was 24.2% useful, 36.4% saving, 36.4% moving, 3.0% lost, 0.0% unsaved.
    The network lost 0 and repeated 0 of 74,042 messages.

    """
  expect_output("- --log", office, expected)
}

test "a job finishes though its host is unplugged for five minutes each night" with scenarios {
  office = """
    run 30d
    job big 20h 100GB
    desktop ann
      present 1-30 09:00-17:00
      unplugged 1-30 03:00-03:05
    desktop bob
      present 1-30 09:00-17:30
    """
  expected = """
    day 1 06:56:51  big starts on ann from 0:00:00 (expected idle 6:56:49, load 2:46:42, save every 6:12:47)
    day 1 09:00:00  big leaves ann at 0:00:00: the owner came back
    day 1 17:00:11  big starts on ann from 0:00:00 (expected idle 8:59:49, load 2:46:42, save every 7:04:14)
    day 2 01:03:23  big is saved at 4:32:57 on bob
    day 2 03:01:54  big leaves ann at 6:31:28: its lease ran out
    day 2 03:02:01  big starts on bob from 4:32:57 (expected idle 9:31:59, load 2:46:42, save every 7:16:41)
    day 2 09:00:00  big leaves bob at 7:44:15: the owner came back
    day 2 17:00:11  big starts on ann from 4:32:57 (expected idle 9:59:40, load 2:46:42, save every 7:27:08)
    day 3 02:18:10  big is saved at 8:17:34 on bob
    day 3 03:01:54  big leaves ann at 9:01:18: its lease ran out
    day 3 17:00:11  big starts on ann from 8:17:34 (expected idle 9:59:40, load 2:46:42, save every 7:27:08)
    day 4 02:18:10  big is saved at 12:02:11 on bob
    day 4 03:01:54  big leaves ann at 12:45:55: its lease ran out
    day 4 17:00:11  big starts on ann from 12:02:11 (expected idle 9:59:40, load 2:46:42, save every 7:27:08)
    day 5 02:18:10  big is saved at 15:46:48 on bob
    day 5 03:01:54  big leaves ann at 16:30:32: its lease ran out
    day 5 17:00:11  big starts on ann from 15:46:48 (expected idle 9:59:40, load 2:46:42, save every 7:27:08)
    day 6 02:46:44  big has its result

    Finished 1 of 1 job in 122:46:45.

    job    useful    saving    moving     lost  unsaved  stays  finished
    big  20:00:00  13:53:25  16:40:08  7:21:01  0:00:00      7  day 6 02:46:44

    desktop    useful    saving    moving     lost  unsaved    unused  evictions  typical idle
    ann      20:00:00  13:53:25  13:53:27  4:09:43  0:00:00  30:50:10          1      16:00:00
    bob       0:00:00   0:00:00   2:46:41  3:11:18  0:00:00  74:18:46          1      15:30:00

    Guests borrowed 57:54:34 of 163:03:30 idle.
    That was 34.5% useful, 24.0% saving, 28.8% moving, 12.7% lost, 0.0% unsaved.
    The network lost 154 and repeated 0 of 309,264 messages.

    """
  expect_output("- --log", office, expected)
}

test "a job waits for the second at which an outage was expected, and no longer" with scenarios {
  office = """
    run 5d
    job big 12h 100GB from 3 17:00
    desktop ann
      present 1-5 09:00-17:00
      unplugged 1 21:30-21:35
      unplugged 2 22:00-22:05
      unplugged 2-3 01:00-01:01
      unplugged 3 04:00-04:05
    """
  expected = """
    day 3 21:59:51  big starts on ann from 0:00:00 (expected idle 11:00:09, load 2:46:42, save every 7:49:08)
    day 4 08:05:03  big is saved at 4:31:51 on the matchmaker
    day 4 09:00:00  big leaves ann at 5:26:47: the owner came back
    day 4 17:00:11  big starts on ann from 4:31:51 (expected idle 15:59:49, load 2:46:42, save every 9:25:41)
    day 5 04:47:25  big is saved at 10:45:44 on the matchmaker
    day 5 08:48:22  big has its result

    Finished 1 of 1 job in 104:48:23.

    job    useful   saving   moving     lost  unsaved  stays  finished
    big  12:00:00  8:20:03  5:33:22  0:54:56  0:00:00      2  day 5 08:48:22

    desktop    useful   saving   moving     lost  unsaved    unused  evictions  typical idle
    ann      12:00:00  8:20:03  5:33:22  0:54:56  0:00:00  46:00:02          1      16:00:00

    Guests borrowed 26:48:21 of 72:48:23 idle.
    That was 44.8% useful, 31.1% saving, 20.7% moving, 3.4% lost, 0.0% unsaved.
    The network lost 102 and repeated 0 of 147,397 messages.

    """
  expect_output("- --log", office, expected)
}

// Each job is offered just after ann is unplugged for the second time, and ann is back before the
// offer has lapsed. The first needs 0:50:05, and the second 27:46:45.
test "an offer that's repeated after a silence goes by the outage that's now expected"
    with scenarios {
  room = "run 3d\ndesktop ann\nunplugged 2-3 03:00-03:03\n"
  with_tool(() => {
    small = run_command("- --log", input: "{room}job a 99h 12GB from 3 03:01:30").stdout
    expect small.starts_with(
      "day 3 03:03:02  a starts on ann from 0:00:00 (expected idle 23:56:48,"
    )

    large = run_command("-", input: "{room}job a 99h 400GB from 3 03:01:30").stdout
    expect large.contains("no, never placed")
  })
}

// An hour's outages. Each two minutes from the `first` on have one, between these seconds of them.
fn every_two_minutes(from: Int, to: Int, first: Int = 0) -> Text {
  spans = List.filled_by(30, n => "{show_length(120 * n + from)}-{show_length(120 * n + to)}")
  spans[first..].join(" ")
}

test "a save ends though its host and its vault are plugged in by turns" with scenarios {
  office = """
    run 1h
    job big 10m 600MB
    desktop bob
      present 1 00:00-24:00
    desktop ann
      unplugged 1 {every_two_minutes(0, 60)}
    desktop tower
      vault
      present 1 00:00-24:00
      unplugged 1 {every_two_minutes(60, 120)}
    """
  expected = """
    day 1 00:03:11  big starts on ann from 0:00:00 (expected idle 0:03:09, load 0:01:02, save every 0:02:33)
    day 1 00:17:50  big is saved at 0:04:26 on the matchmaker
    day 1 00:25:27  big has its result

    Finished 1 of 1 job in 0:25:28.

    job   useful   saving   moving     lost  unsaved  stays  finished
    big  0:10:00  0:10:14  0:02:03  0:00:00  0:00:00      1  day 1 00:25:27

    desktop   useful   saving   moving     lost  unsaved   unused  evictions  typical idle
    bob      0:00:00  0:00:00  0:00:00  0:00:00  0:00:00  0:00:00          0       unknown
    ann      0:10:00  0:10:14  0:02:03  0:00:00  0:00:00  0:03:11          0       unknown
    tower    0:00:00  0:00:00  0:00:00  0:00:00  0:00:00  0:00:00          0       unknown

    Guests borrowed 0:22:17 of 0:25:28 idle.
    That was 44.9% useful, 45.9% saving, 9.2% moving, 0.0% lost, 0.0% unsaved.
    The network lost 708 and repeated 0 of 1,459 messages.

    """
  expect_output("- --log", office, expected)
}

test "a save doesn't crawl on to a vault that's barely there" with scenarios {
  office = """
    run 1h
    copies 2
    job big 8m 600MB
    desktop ann
    desktop bob
      present 1 00:00-24:00
    desktop tower
      vault
      present 1 00:00-24:00
      unplugged 1 {every_two_minutes(2, 120)}
    """
  expected = """
    day 1 00:02:41  big starts on ann from 0:00:00 (expected idle 0:02:39, load 0:01:02, save every 0:02:20)
    day 1 00:14:46  big is saved at 0:03:56 on the matchmaker
    day 1 00:19:51  big has its result

    Finished 1 of 1 job in 0:19:52.

    job   useful   saving   moving     lost  unsaved  stays  finished
    big  0:08:00  0:08:10  0:01:01  0:00:00  0:00:00      1  day 1 00:19:51

    desktop   useful   saving   moving     lost  unsaved   unused  evictions  typical idle
    ann      0:08:00  0:08:10  0:01:01  0:00:00  0:00:00  0:02:41          0       unknown
    bob      0:00:00  0:00:00  0:00:00  0:00:00  0:00:00  0:00:00          0       unknown
    tower    0:00:00  0:00:00  0:00:00  0:00:00  0:00:00  0:00:00          0       unknown

    Guests borrowed 0:17:11 of 0:19:52 idle.
    That was 46.6% useful, 47.5% saving, 5.9% moving, 0.0% lost, 0.0% unsaved.
    The network lost 472 and repeated 0 of 1,327 messages.

    """
  expect_output("- --log", office, expected)
}

test "a load doesn't stick beside a steady second keeper" with scenarios {
  office = """
    run 1h
    copies 2
    job big 6m 600MB
    desktop cat
      present 1 00:10-24:00
    desktop tower
      present 1 00:00-24:00
      unplugged 1 {every_two_minutes(60, 120, first: 5)}
    desktop bob
      present 1 00:00-24:00
    desktop ann
      present 1 00:00-00:09
      unplugged 1 {every_two_minutes(0, 60, first: 5)}
    """
  expected = """
    day 1 00:02:41  big starts on cat from 0:00:00 (expected idle 0:02:39, load 0:01:02, save every 0:02:20)
    day 1 00:08:39  big is saved at 0:03:56 on tower, bob
    day 1 00:10:00  big leaves cat at 0:05:17: the owner came back
    day 1 00:11:41  big starts on ann from 0:03:56 (expected idle 0:02:39, load 0:01:02, save every 0:02:20)
    day 1 00:24:00  big has its result

    Finished 1 of 1 job in 0:24:01.

    job   useful   saving   moving     lost  unsaved  stays  finished
    big  0:06:00  0:03:02  0:09:16  0:01:21  0:00:00      2  day 1 00:24:00

    desktop   useful   saving   moving     lost  unsaved   unused  evictions  typical idle
    cat      0:03:56  0:01:01  0:01:01  0:01:21  0:00:00  0:02:41          1       0:10:00
    tower    0:00:00  0:00:00  0:00:00  0:00:00  0:00:00  0:00:00          0       unknown
    bob      0:00:00  0:00:00  0:00:00  0:00:00  0:00:00  0:00:00          0       unknown
    ann      0:02:04  0:02:01  0:08:15  0:00:00  0:00:00  0:02:41          0       unknown

    Guests borrowed 0:19:39 of 0:25:01 idle.
    That was 30.5% useful, 15.4% saving, 47.2% moving, 6.9% lost, 0.0% unsaved.
    The network lost 581 and repeated 0 of 1,775 messages.

    """
  expect_output("- --log", office, expected)
}

test "a vault that comes back gets the next save, though it follows at once" with scenarios {
  office = """
    run 12m
    job a 3h 600MB
    desktop ann
    desktop bob
      present 1 00:00-24:00
    desktop tower
      vault
      present 1 00:00-24:00
      unplugged 1 00:00-00:05
    """
  expected = """
    day 1 00:02:41  a starts on ann from 0:00:00 (expected idle 0:02:39, load 0:01:02, save every 0:00:01)
    day 1 00:04:44  a is saved at 0:00:01 on bob
    day 1 00:05:46  a is saved at 0:00:02 on bob
    day 1 00:06:48  a is saved at 0:00:03 on tower
    day 1 00:07:50  a is saved at 0:00:04 on tower
    day 1 00:08:52  a is saved at 0:00:05 on tower
    day 1 00:09:54  a is saved at 0:00:06 on tower
    day 1 00:10:56  a is saved at 0:00:07 on tower
    day 1 00:11:58  a is saved at 0:00:08 on tower

    Finished 0 of 1 job in 0:12:00.

    job   useful   saving   moving     lost  unsaved  stays  finished
    a    0:00:08  0:08:09  0:01:01  0:00:00  0:00:01      1  no, 0% stored

    desktop   useful   saving   moving     lost  unsaved   unused  evictions  typical idle
    ann      0:00:08  0:08:09  0:01:01  0:00:00  0:00:01  0:02:41          0       unknown
    bob      0:00:00  0:00:00  0:00:00  0:00:00  0:00:00  0:00:00          0       unknown
    tower    0:00:00  0:00:00  0:00:00  0:00:00  0:00:00  0:00:00          0       unknown

    Guests borrowed 0:09:19 of 0:12:00 idle.
    That was 1.4% useful, 87.5% saving, 10.9% moving, 0.0% lost, 0.2% unsaved.
    The network lost 30 and repeated 0 of 1,388 messages.

    """
  expect_output("- --log --save-every 1s", office, expected)
}
