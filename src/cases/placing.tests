// Where a job may start: only in an idle stretch that has what it needs.
import server/scenarios
import ../main { expect_output }

test "a job that could load but never save leaves the desktop to a smaller one" with scenarios {
  office = """
    run 14d
    job render 40h 200GB
    job taxes 2h 50MB from 3 09:00
    desktop ann
      present 1-14 07:00-21:00
    """
  expected = """
    Finished 1 of 2 jobs in 336:00:00.

    job      useful   saving   moving     lost  unsaved  stays  finished
    render  0:00:00  0:00:00  0:00:00  0:00:00  0:00:00      0  no, never placed (loads in 5:33:22, needs 13:53:25 idle)
    taxes   2:00:00  0:01:06  0:00:06  0:00:00  0:00:00      1  day 3 23:01:22

    desktop   useful   saving   moving     lost  unsaved     unused  evictions  typical idle
    ann      2:00:00  0:01:06  0:00:06  0:00:00  0:00:00  137:58:48          0      10:00:00

    Guests borrowed 2:01:12 of 140:00:00 idle.
    That was 99.0% useful, 0.9% saving, 0.1% moving, 0.0% lost, 0.0% unsaved.
    The network lost 0 and repeated 0 of 121,836 messages.

    """
  expect_output("-", office, expected)
}

// The job is placed 10 seconds into the stretch, and its offer takes one more.
test "a job starts in a stretch that has just what it needs, and stores some work" with scenarios {
  office = """
    run 2d
    job big 10h 12GB from 2 00:00
    desktop ann
      present 1-2 00:00-12:00 12:50:16-00:00
    """
  expected = """
    day 2 12:00:11  big starts on ann from 0:00:00 (expected idle 0:50:05, load 0:20:02, save every 0:44:48)
    day 2 12:45:14  big is saved at 0:05:02 on the matchmaker
    day 2 12:50:16  big leaves ann at 0:10:03: the owner came back

    Finished 0 of 1 job in 48:00:00.

    job   useful   saving   moving     lost  unsaved  stays  finished
    big  0:05:02  0:20:01  0:20:01  0:05:01  0:00:00      1  no, 0% stored

    desktop   useful   saving   moving     lost  unsaved   unused  evictions  typical idle
    ann      0:05:02  0:20:01  0:20:01  0:05:01  0:00:00  0:50:27          1       0:50:16

    Guests borrowed 0:50:05 of 1:40:32 idle.
    That was 10.0% useful, 40.0% saving, 40.0% moving, 10.0% lost, 0.0% unsaved.
    The network lost 0 and repeated 0 of 22,390 messages.

    """
  expect_output("- --log", office, expected)
}

test "a job isn't placed in a stretch that's one second too short" with scenarios {
  office = """
    run 2d
    job big 10h 12GB from 2 00:00
    desktop ann
      present 1-2 00:00-12:00 12:50:15-00:00
    """
  expected = """

    Finished 0 of 1 job in 48:00:00.

    job   useful   saving   moving     lost  unsaved  stays  finished
    big  0:00:00  0:00:00  0:00:00  0:00:00  0:00:00      0  no, never placed (loads in 0:20:02, needs 0:50:05 idle)

    desktop   useful   saving   moving     lost  unsaved   unused  evictions  typical idle
    ann      0:00:00  0:00:00  0:00:00  0:00:00  0:00:00  1:40:30          0       0:50:15

    Guests borrowed 0:00:00 of 1:40:30 idle.
    The network lost 0 and repeated 0 of 17,282 messages.

    """
  expect_output("- --log", office, expected)
}

test "a job with little work needs less of a stretch" with scenarios {
  office = """
    run 2d
    job long 10h 12GB from 2 00:00
    job brief 4m 12GB from 2 00:00
    desktop ann
      present 1-2 00:00-12:00 12:45-00:00
    """
  expected = """
    day 2 12:00:11  brief starts on ann from 0:00:00 (expected idle 0:44:49, load 0:20:02, save every 0:42:22)
    day 2 12:44:12  brief has its result
    day 2 12:44:13  brief leaves ann at 0:04:00: it's finished

    Finished 1 of 2 jobs in 48:00:00.

    job     useful   saving   moving     lost  unsaved  stays  finished
    long   0:00:00  0:00:00  0:00:00  0:00:00  0:00:00      0  no, never placed (loads in 0:20:02, needs 0:50:05 idle)
    brief  0:04:00  0:20:01  0:20:01  0:00:00  0:00:00      1  day 2 12:44:12

    desktop   useful   saving   moving     lost  unsaved   unused  evictions  typical idle
    ann      0:04:00  0:20:01  0:20:01  0:00:00  0:00:00  0:45:58          0       0:45:00

    Guests borrowed 0:44:02 of 1:30:00 idle.
    That was 9.1% useful, 45.5% saving, 45.5% moving, 0.0% lost, 0.0% unsaved.
    The network lost 0 and repeated 0 of 22,353 messages.

    """
  expect_output("- --log", office, expected)
}
