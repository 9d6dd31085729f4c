// The save before an idle stretch is expected to end, which a guest skips if it can finish.
import server/scenarios
import ../main { expect_output }

test "a guest that has time to finish doesn't save first" with scenarios {
  office = """
    run 60d
    job a 5m10s 12GB from 3 00:00
    desktop ann
      present 1-60 00:00-12:00 12:45:30-24:00
    """
  expected = """
    day 3 12:00:11  a starts on ann from 0:00:00 (expected idle 0:45:19, load 0:20:02, save every 0:42:37)
    day 3 12:45:22  a has its result

    Finished 1 of 1 job in 60:45:23.

    job   useful   saving   moving     lost  unsaved  stays  finished
    a    0:05:10  0:20:01  0:20:01  0:00:00  0:00:00      1  day 3 12:45:22

    desktop   useful   saving   moving     lost  unsaved   unused  evictions  typical idle
    ann      0:05:10  0:20:01  0:20:01  0:00:00  0:00:00  1:31:11          0       0:45:30

    Guests borrowed 0:45:12 of 2:16:23 idle.
    That was 11.4% useful, 44.3% saving, 44.3% moving, 0.0% lost, 0.0% unsaved.
    The network lost 0 and repeated 0 of 26,951 messages.

    """
  expect_output("- --log", office, expected)
}

test "a guest skips its last save if it can just finish, and not if it's a second short"
    with scenarios {
  office = """
    run 5d
    job a 20m 12GB from 3 00:00
    job b 20m 12GB from 3 00:00
    desktop ann
      present 1-5 00:00-12:00 13:00:14-24:00
    desktop bob
      present 1-5 00:00-12:00 13:00:13-24:00
    """
  expected = """
    day 3 12:00:11  a starts on ann from 0:00:00 (expected idle 1:00:03, load 0:20:02, save every 0:49:03)
    day 3 12:00:11  b starts on bob from 0:00:00 (expected idle 1:00:02, load 0:20:02, save every 0:49:03)
    day 3 12:55:12  b is saved at 0:14:59 on ann
    day 3 13:00:12  a has its result
    day 3 13:00:13  a leaves ann at 0:20:00: it's finished
    day 3 13:00:13  b leaves bob at 0:20:00: the owner came back
    day 4 12:00:11  b starts on ann from 0:14:59 (expected idle 1:00:03, load 0:20:02, save every 0:49:03)
    day 4 12:45:13  b has its result

    Finished 2 of 2 jobs in 84:45:14.

    job   useful   saving   moving     lost  unsaved  stays  finished
    a    0:20:00  0:20:01  0:20:01  0:00:00  0:00:00      1  day 3 13:00:12
    b    0:20:00  0:40:02  0:40:02  0:05:01  0:00:00      2  day 4 12:45:13

    desktop   useful   saving   moving     lost  unsaved   unused  evictions  typical idle
    ann      0:25:01  0:40:02  0:40:02  0:00:00  0:00:00  2:00:51          0       1:00:14
    bob      0:14:59  0:20:01  0:20:01  0:05:01  0:00:00  2:45:51          1       1:00:13

    Guests borrowed 2:45:07 of 7:31:49 idle.
    That was 24.2% useful, 36.4% saving, 36.4% moving, 3.0% lost, 0.0% unsaved.
    The network lost 0 and repeated 0 of 74,042 messages.

    """
  expect_output("- --log", office, expected)
}
