// A desktop that's unplugged at about the same time each day is expected to be again.
import server/scenarios { run_command }
import ../main { expect_output, with_tool }

test "a job finishes though its host is unplugged for five minutes each night" with scenarios {
  office = """
    run 30d
    job big 20h 100GB
    desktop ann
      present 1-30 09:00-17:00
      unplugged 1-30 03:00-03:05
    desktop bob
      present 1-30 09:00-17:30
    """
  expected = """
    day 1 06:56:51  big starts on ann from 0:00:00 (expected idle 6:56:49, load 2:46:42, save every 6:12:47)
    day 1 09:00:00  big leaves ann at 0:00:00: the owner came back
    day 1 17:00:11  big starts on ann from 0:00:00 (expected idle 8:59:49, load 2:46:42, save every 7:04:14)
    day 2 01:03:23  big is saved at 4:32:57 on bob
    day 2 03:01:54  big leaves ann at 6:31:28: its lease ran out
    day 2 03:02:01  big starts on bob from 4:32:57 (expected idle 9:31:59, load 2:46:42, save every 7:16:41)
    day 2 09:00:00  big leaves bob at 7:44:15: the owner came back
    day 2 17:00:11  big starts on ann from 4:32:57 (expected idle 9:59:40, load 2:46:42, save every 7:27:08)
    day 3 02:18:10  big is saved at 8:17:34 on bob
    day 3 03:01:54  big leaves ann at 9:01:18: its lease ran out
    day 3 17:00:11  big starts on ann from 8:17:34 (expected idle 9:59:40, load 2:46:42, save every 7:27:08)
    day 4 02:18:10  big is saved at 12:02:11 on bob
    day 4 03:01:54  big leaves ann at 12:45:55: its lease ran out
    day 4 17:00:11  big starts on ann from 12:02:11 (expected idle 9:59:40, load 2:46:42, save every 7:27:08)
    day 5 02:18:10  big is saved at 15:46:48 on bob
    day 5 03:01:54  big leaves ann at 16:30:32: its lease ran out
    day 5 17:00:11  big starts on ann from 15:46:48 (expected idle 9:59:40, load 2:46:42, save every 7:27:08)
    day 6 02:46:44  big has its result

    Finished 1 of 1 job in 122:46:45.

    job    useful    saving    moving     lost  unsaved  stays  finished
    big  20:00:00  13:53:25  16:40:08  7:21:01  0:00:00      7  day 6 02:46:44

    desktop    useful    saving    moving     lost  unsaved    unused  evictions  typical idle
    ann      20:00:00  13:53:25  13:53:27  4:09:43  0:00:00  30:50:10          1      16:00:00
    bob       0:00:00   0:00:00   2:46:41  3:11:18  0:00:00  74:18:46          1      15:30:00

    Guests borrowed 57:54:34 of 163:03:30 idle.
    That was 34.5% useful, 24.0% saving, 28.8% moving, 12.7% lost, 0.0% unsaved.
    The network lost 154 and repeated 0 of 309,264 messages.

    """
  expect_output("- --log", office, expected)
}

test "a job waits for the second at which an outage was expected, and no longer" with scenarios {
  office = """
    run 5d
    job big 12h 100GB from 3 17:00
    desktop ann
      present 1-5 09:00-17:00
      unplugged 1 21:30-21:35
      unplugged 2 22:00-22:05
      unplugged 2-3 01:00-01:01
      unplugged 3 04:00-04:05
    """
  expected = """
    day 3 21:59:51  big starts on ann from 0:00:00 (expected idle 11:00:09, load 2:46:42, save every 7:49:08)
    day 4 08:05:03  big is saved at 4:31:51 on the matchmaker
    day 4 09:00:00  big leaves ann at 5:26:47: the owner came back
    day 4 17:00:11  big starts on ann from 4:31:51 (expected idle 15:59:49, load 2:46:42, save every 9:25:41)
    day 5 04:47:25  big is saved at 10:45:44 on the matchmaker
    day 5 08:48:22  big has its result

    Finished 1 of 1 job in 104:48:23.

    job    useful   saving   moving     lost  unsaved  stays  finished
    big  12:00:00  8:20:03  5:33:22  0:54:56  0:00:00      2  day 5 08:48:22

    desktop    useful   saving   moving     lost  unsaved    unused  evictions  typical idle
    ann      12:00:00  8:20:03  5:33:22  0:54:56  0:00:00  46:00:02          1      16:00:00

    Guests borrowed 26:48:21 of 72:48:23 idle.
    That was 44.8% useful, 31.1% saving, 20.7% moving, 3.4% lost, 0.0% unsaved.
    The network lost 102 and repeated 0 of 147,397 messages.

    """
  expect_output("- --log", office, expected)
}

// Each job is offered just after ann is unplugged for the second time, and ann is back before the
// offer has lapsed. The first needs 0:50:05, and the second 27:46:45.
test "an offer that's repeated after a silence goes by the outage that's now expected"
    with scenarios {
  room = "run 3d\ndesktop ann\nunplugged 2-3 03:00-03:03\n"
  with_tool(() => {
    small = run_command("- --log", input: "{room}job a 99h 12GB from 3 03:01:30").stdout
    expect small.starts_with(
      "day 3 03:03:02  a starts on ann from 0:00:00 (expected idle 23:56:48,"
    )

    large = run_command("-", input: "{room}job a 99h 400GB from 3 03:01:30").stdout
    expect large.contains("no, never placed")
  })
}

test "the log of a repeated offer shows the time until the outage that's now expected"
    with scenarios {
  office = """
    run 52h
    job a 99h 12GB from 3 03:01:30
    desktop ann
      unplugged 2-3 03:00-03:03
    """
  expected = """
    day 3 03:03:02  a starts on ann from 0:00:00 (expected idle 23:56:48, load 0:20:02, save every 3:59:56)

    Finished 0 of 1 job in 52:00:00.

    job   useful   saving   moving     lost  unsaved  stays  finished
    a    0:00:00  0:00:00  0:20:01  0:00:00  0:36:57      1  no, 0% stored

    desktop   useful   saving   moving     lost  unsaved    unused  evictions  typical idle
    ann      0:00:00  0:00:00  0:20:01  0:00:00  0:36:57  51:03:02          0       unknown

    Guests borrowed 0:56:58 of 52:00:00 idle.
    That was 0.0% useful, 0.0% saving, 35.1% moving, 0.0% lost, 64.9% unsaved.
    The network lost 37 and repeated 0 of 21,467 messages.

    """
  expect_output("- --log", office, expected)
}
