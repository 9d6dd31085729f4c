// A load carries on where it stopped, from whichever keeper is in touch.
import server/scenarios
import ../main { expect_output }

test "a load carries on after an eviction" with scenarios {
  office = """
    run 1d
    job big 3h 6GB
    desktop ann
      present 1 03:00-03:10 03:15-03:20
    desktop bob
      present 1 00:00-12:00 12:00-00:00
    """
  expected = """
    day 1 00:25:11  big starts on ann from 0:00:00 (expected idle 0:25:09, load 0:10:02, save every 2:00:00)
    day 1 02:45:13  big is saved at 2:00:00 on bob
    day 1 03:00:00  big leaves ann at 2:14:47: the owner came back
    day 1 03:10:11  big starts on ann from 2:00:00 (expected idle 2:59:49, load 0:10:02, save every 2:00:00)
    day 1 03:15:00  big leaves ann at 2:00:00: the owner came back
    day 1 03:25:01  big starts on ann from 2:00:00 (expected idle 2:54:59, load 0:10:02, save every 2:00:00)
    day 1 04:40:15  big has its result

    Finished 1 of 1 job in 4:40:16.

    job   useful   saving   moving     lost  unsaved  stays  finished
    big  3:00:00  0:20:02  0:20:04  0:14:47  0:00:00      3  day 1 04:40:15

    desktop   useful   saving   moving     lost  unsaved   unused  evictions  typical idle
    ann      3:00:00  0:20:02  0:20:04  0:14:47  0:00:00  0:30:23          2       0:05:00
    bob      0:00:00  0:00:00  0:00:00  0:00:00  0:00:00  0:00:00          0       unknown

    Guests borrowed 3:54:53 of 4:25:16 idle.
    That was 76.6% useful, 8.5% saving, 8.5% moving, 6.3% lost, 0.0% unsaved.
    The network lost 0 and repeated 0 of 9,595 messages.

    """
  expect_output("- --log --save-every 2h", office, expected)
}

test "a load carries on after its lease ran out, though another guest came between" with scenarios {
  office = """
    run 1d
    job big 3h 6GB
    job small 5m 1MB from 1 03:16
    desktop ann
      present 1 03:00-03:10
    desktop bob
      present 1 00:00-12:00 12:00-00:00
      unplugged 1 03:15-03:45
    """
  expected = """
    day 1 00:25:11  big starts on ann from 0:00:00 (expected idle 0:25:09, load 0:10:02, save every 2:00:00)
    day 1 02:45:13  big is saved at 2:00:00 on bob
    day 1 03:00:00  big leaves ann at 2:14:47: the owner came back
    day 1 03:10:11  big starts on ann from 2:00:00 (expected idle 2:59:49, load 0:10:02, save every 2:00:00)
    day 1 03:18:54  big leaves ann at 2:00:00: its lease ran out
    day 1 03:19:01  small starts on ann from 0:00:00 (expected idle 2:50:59, load 0:00:03, save every 2:00:00)
    day 1 03:24:04  small has its result
    day 1 03:24:05  small leaves ann at 0:05:00: it's finished
    day 1 03:45:11  big starts on ann from 2:00:00 (expected idle 2:24:49, load 0:10:02, save every 2:00:00)
    day 1 05:00:24  big has its result

    Finished 2 of 2 jobs in 5:00:25.

    job     useful   saving   moving     lost  unsaved  stays  finished
    big    3:00:00  0:20:02  0:23:57  0:14:47  0:00:00      3  day 1 05:00:24
    small  0:05:00  0:00:02  0:00:02  0:00:00  0:00:00      1  day 1 03:24:04

    desktop   useful   saving   moving     lost  unsaved   unused  evictions  typical idle
    ann      3:05:00  0:20:04  0:23:59  0:14:47  0:00:00  0:46:35          1       3:00:00
    bob      0:00:00  0:00:00  0:00:00  0:00:00  0:00:00  0:00:00          0       unknown

    Guests borrowed 4:03:50 of 4:50:25 idle.
    That was 75.9% useful, 8.2% saving, 9.8% moving, 6.1% lost, 0.0% unsaved.
    big was stranded for 0:26:06 by unplugged keepers.
    The network lost 415 and repeated 0 of 10,120 messages.

    """
  expect_output("- --log --save-every 2h", office, expected)
}

test "a load of a newer checkpoint fetches everything" with scenarios {
  office = """
    run 1d
    job big 5h 6GB
    desktop ann
      present 1 03:00-03:10 03:15-06:30
    desktop bob
      present 1 00:00-12:00 12:00-00:00
    desktop cy
      present 1 00:00-03:15 06:15-00:00
    """
  expected = """
    day 1 00:25:11  big starts on ann from 0:00:00 (expected idle 0:25:09, load 0:10:02, save every 2:00:00)
    day 1 02:45:13  big is saved at 2:00:00 on bob
    day 1 03:00:00  big leaves ann at 2:14:47: the owner came back
    day 1 03:10:11  big starts on ann from 2:00:00 (expected idle 2:59:49, load 0:10:02, save every 2:00:00)
    day 1 03:15:00  big leaves ann at 2:00:00: the owner came back
    day 1 03:40:11  big starts on cy from 2:00:00 (expected idle 0:25:09, load 0:10:02, save every 2:00:00)
    day 1 06:00:13  big is saved at 4:00:00 on ann
    day 1 06:15:00  big leaves cy at 4:14:47: the owner came back
    day 1 06:35:01  big starts on ann from 4:00:00 (expected idle 2:54:59, load 0:10:02, save every 2:00:00)
    day 1 07:55:02  big has its result

    Finished 1 of 1 job in 7:55:03.

    job   useful   saving   moving     lost  unsaved  stays  finished
    big  5:00:00  0:30:03  0:34:52  0:29:34  0:00:00      4  day 1 07:55:02

    desktop   useful   saving   moving     lost  unsaved   unused  evictions  typical idle
    ann      3:00:00  0:20:02  0:24:51  0:14:47  0:00:00  0:30:23          2       0:05:00
    bob      0:00:00  0:00:00  0:00:00  0:00:00  0:00:00  0:00:00          0       unknown
    cy       2:00:00  0:10:01  0:10:01  0:14:47  0:00:00  0:25:11          1       3:00:00

    Guests borrowed 6:34:29 of 7:30:03 idle.
    That was 76.0% useful, 7.6% saving, 8.8% moving, 7.5% lost, 0.0% unsaved.
    The network lost 0 and repeated 0 of 17,523 messages.

    """
  expect_output("- --log --save-every 2h", office, expected)
}

test "a job resumes though its keeper drops out during every load" with scenarios {
  outages = List.filled_by(24, hour => "{hour}:00-{hour}:05").join(" ")
  office = """
    run 14d
    job big 60h 60GB
    desktop ann
      present 2 01:00-01:10
    desktop bob
      present 1-14 00:00-12:00 12:00-00:00
      unplugged 2-14 {outages}
    """
  expected = """
    Finished 1 of 1 job in 92:40:39.

    job    useful    saving   moving     lost  unsaved  stays  finished
    big  60:00:00  16:14:43  3:23:57  8:40:20  0:00:00      3  day 4 20:40:38

    desktop    useful    saving   moving     lost  unsaved   unused  evictions  typical idle
    ann      60:00:00  16:14:43  3:23:57  8:40:20  0:00:00  4:11:39          1      25:00:00
    bob       0:00:00   0:00:00  0:00:00  0:00:00  0:00:00  0:00:00          0       unknown

    Guests borrowed 88:19:00 of 92:30:39 idle.
    That was 67.9% useful, 18.4% saving, 3.8% moving, 9.8% lost, 0.0% unsaved.
    big was stranded for 0:06:06 by unplugged keepers.
    The network lost 3,049 and repeated 0 of 238,984 messages.

    """
  expect_output("-", office, expected)
}

test "a guest stays when its keeper falls silent, and loads the rest from another" with scenarios {
  office = """
    run 1d
    copies 2
    job big 3h 6GB
    desktop ann
      present 1 03:00-03:10
    desktop bob
      present 1-7 00:00-24:00
      unplugged 1 03:15-03:45
    desktop cy
      present 1-7 00:00-24:00
    """
  expected = """
    day 1 00:25:11  big starts on ann from 0:00:00 (expected idle 0:25:09, load 0:10:02, save every 2:00:00)
    day 1 02:45:13  big is saved at 2:00:00 on bob, cy
    day 1 03:00:00  big leaves ann at 2:14:47: the owner came back
    day 1 03:10:11  big starts on ann from 2:00:00 (expected idle 2:59:49, load 0:10:02, save every 2:00:00)
    day 1 04:32:16  big has its result

    Finished 1 of 1 job in 4:32:17.

    job   useful   saving   moving     lost  unsaved  stays  finished
    big  3:00:00  0:20:02  0:22:06  0:14:47  0:00:00      2  day 1 04:32:16

    desktop   useful   saving   moving     lost  unsaved   unused  evictions  typical idle
    ann      3:00:00  0:20:02  0:22:06  0:14:47  0:00:00  0:25:22          1       3:00:00
    bob      0:00:00  0:00:00  0:00:00  0:00:00  0:00:00  0:00:00          0       unknown
    cy       0:00:00  0:00:00  0:00:00  0:00:00  0:00:00  0:00:00          0       unknown

    Guests borrowed 3:56:55 of 4:22:17 idle.
    That was 76.0% useful, 8.5% saving, 9.3% moving, 6.2% lost, 0.0% unsaved.
    The network lost 304 and repeated 0 of 12,465 messages.

    """
  expect_output("- --log --save-every 2h", office, expected)
}

test "a job loads from its own desktop's shelf without the network's delay" with scenarios {
  office = """
    run 3h
    speed 2MB/s
    delay 30s
    job big 1h 601MB
    desktop ann
      unplugged 1 01:00-03:00
    desktop bob
    """
  expected = """
    day 1 00:16:10  big starts on ann from 0:00:00 (expected idle 0:15:10, load 0:06:01, save every 0:30:00)
    day 1 00:58:10  big is saved at 0:30:00 on bob
    day 1 01:02:20  big leaves ann at 0:34:10: its lease ran out
    day 1 01:03:50  big starts on bob from 0:30:00 (expected idle 1:02:50, load 0:06:01, save every 0:30:00)
    day 1 01:44:22  big has its result

    Finished 1 of 1 job in 1:44:23.

    job   useful   saving   moving     lost  unsaved  stays  finished
    big  1:00:00  0:11:31  0:11:02  0:04:10  0:00:00      2  day 1 01:44:22

    desktop   useful   saving   moving     lost  unsaved   unused  evictions  typical idle
    ann      0:30:00  0:06:00  0:06:00  0:04:10  0:00:00  0:58:13          0       unknown
    bob      0:30:00  0:05:31  0:05:02  0:00:00  0:00:00  1:03:50          0       unknown

    Guests borrowed 1:26:43 of 3:28:46 idle.
    That was 69.2% useful, 13.3% saving, 12.7% moving, 4.8% lost, 0.0% unsaved.
    The network lost 273 and repeated 0 of 3,842 messages.

    """
  expect_output("- --log --save-every 30m", office, expected)
}
