// The report says how long each job was kept waiting by unplugged keepers.
import server/scenarios { run_command }
import ../main { expect_output, with_tool }

test "the report says how long a laptop kept a job's only checkpoint away" with scenarios {
  office = """
    run 7d
    job model 40h 2GB
    desktop ann
      present 1-7 09:00-17:00
    desktop laptop
      present 1-7 00:00-24:00
      unplugged 1 09:00-24:00
      unplugged 2-7 00:00-24:00
    desktop cy
      present 1-7 08:00-18:00
    """
  expected = """
    Finished 0 of 1 job in 168:00:00.

    job     useful   saving   moving     lost  unsaved  stays  finished
    model  7:04:46  0:43:15  0:03:21  1:00:07  0:00:00      1  no, 17% stored

    desktop   useful   saving   moving     lost  unsaved     unused  evictions  typical idle
    ann      7:04:46  0:43:15  0:03:21  1:00:07  0:00:00  103:08:31          1      16:00:00
    laptop   0:00:00  0:00:00  0:00:00  0:00:00  0:00:00    0:00:00          0       unknown
    cy       0:00:00  0:00:00  0:00:00  0:00:00  0:00:00   98:00:00          0      14:00:00

    Guests borrowed 8:51:29 of 210:00:00 idle.
    That was 79.9% useful, 8.1% saving, 0.6% moving, 11.3% lost, 0.0% unsaved.
    model was stranded for 159:00:00 by unplugged keepers.
    The network lost 57,241 and repeated 0 of 190,240 messages.

    """
  expect_output("-", office, expected)
}

test "a job is stranded only while all of its keepers are unplugged" with scenarios {
  office = """
    run 1d
    copies 2
    job big 3h 6GB
    desktop ann
      present 1 03:00-24:00
    desktop bob
      present 1-7 00:00-24:00
      unplugged 1 02:50-04:00
    desktop cy
      present 1 00:00-04:30
      unplugged 1 03:20-05:00
    """
  expected = """
    day 1 00:25:11  big starts on ann from 0:00:00 (expected idle 0:25:09, load 0:10:02, save every 2:00:00)
    day 1 02:45:13  big is saved at 2:00:00 on bob, cy
    day 1 03:00:00  big leaves ann at 2:14:47: the owner came back
    day 1 05:00:11  big starts on cy from 2:00:00 (expected idle 0:30:09, load 0:10:02, save every 2:00:00)
    day 1 06:20:12  big has its result

    Finished 1 of 1 job in 6:20:13.

    job   useful   saving   moving     lost  unsaved  stays  finished
    big  3:00:00  0:20:02  0:20:02  0:14:47  0:00:00      2  day 1 06:20:12

    desktop   useful   saving   moving     lost  unsaved   unused  evictions  typical idle
    ann      2:00:00  0:10:01  0:10:01  0:14:47  0:00:00  0:25:11          1       3:00:00
    bob      0:00:00  0:00:00  0:00:00  0:00:00  0:00:00  0:00:00          0       unknown
    cy       1:00:00  0:10:01  0:10:01  0:00:00  0:00:00  0:30:11          0       unknown

    Guests borrowed 3:54:51 of 4:50:13 idle.
    That was 76.6% useful, 8.5% saving, 8.5% moving, 6.3% lost, 0.0% unsaved.
    big was stranded for 0:40:00 by unplugged keepers.
    The network lost 1,020 and repeated 0 of 13,071 messages.

    """
  expect_output("- --log --save-every 2h", office, expected)
}

// Each job saves once, to the next desktop, and is then evicted for good.
test "stranded jobs are listed in the file's order, and with no control codes" with scenarios {
  office = """
    run 1h
    job su\u{1b}ms 9h 1MB
    job taxes 9h 1MB
    desktop ann
      present 1 00:09-24:00
    desktop bob
      present 1 00:00-24:00
      unplugged 1 00:40-24:00
    desktop cy
      present 1 00:09-24:00
    desktop di
      present 1 00:00-24:00
      unplugged 1 00:08-00:20 00:30-00:31
    """
  expected = """
    unsaved.
    su\u{fffd}ms was stranded for 0:20:00 by unplugged keepers.
    taxes was stranded for 0:12:00 by unplugged keepers.
    The network
    """
  with_tool(() => {
    expect run_command("- --save-every 5m", input: office).stdout.contains(expected)
  })
}
