// Where the copies of a save go, and when its checkpoint counts.
import server/scenarios
import ../main { expect_output }

test "with two copies, a job carries on after the laptop has gone home" with scenarios {
  office = """
    run 7d
    copies 2
    job model 40h 2GB
    desktop ann
      present 1-7 09:00-17:00
    desktop laptop
      present 1-7 00:00-24:00
      unplugged 1 09:00-24:00
      unplugged 2-7 00:00-24:00
    desktop cy
      present 1-7 08:00-18:00
    """
  expected = """
    Finished 1 of 1 job in 69:26:00.

    job      useful   saving   moving     lost  unsaved  stays  finished
    model  40:00:00  3:17:21  0:13:24  1:46:11  0:00:00      4  day 3 21:25:59

    desktop    useful   saving   moving     lost  unsaved    unused  evictions  typical idle
    ann      40:00:00  3:17:21  0:13:24  1:46:11  0:00:00   0:09:04          3      16:00:00
    laptop    0:00:00  0:00:00  0:00:00  0:00:00  0:00:00   0:00:00          0       unknown
    cy        0:00:00  0:00:00  0:00:00  0:00:00  0:00:00  39:26:00          0      14:00:00

    Guests borrowed 45:16:56 of 84:52:00 idle.
    That was 88.3% useful, 7.3% saving, 0.5% moving, 3.9% lost, 0.0% unsaved.
    The network lost 21,757 and repeated 0 of 121,816 messages.

    """
  expect_output("-", office, expected)
}

test "a save goes to the matchmaker alone while too few peers are in touch" with scenarios {
  office = """
    run 1d
    copies 2
    job big 7h 6GB
    desktop ann
      present 1-7 00:00-24:00
    desktop bob
    desktop cy
      present 1-7 00:00-24:00
      unplugged 1 04:00-06:00
    """
  expected = """
    day 1 00:25:11  big starts on bob from 0:00:00 (expected idle 0:25:09, load 0:10:02, save every 2:00:00)
    day 1 02:45:13  big is saved at 2:00:00 on ann, cy
    day 1 04:55:13  big is saved at 4:00:00 on the matchmaker
    day 1 07:05:15  big is saved at 6:00:00 on ann, cy
    day 1 08:15:15  big has its result

    Finished 1 of 1 job in 8:15:16.

    job   useful   saving   moving     lost  unsaved  stays  finished
    big  7:00:00  0:40:04  0:10:01  0:00:00  0:00:00      1  day 1 08:15:15

    desktop   useful   saving   moving     lost  unsaved   unused  evictions  typical idle
    ann      0:00:00  0:00:00  0:00:00  0:00:00  0:00:00  0:00:00          0       unknown
    bob      7:00:00  0:40:04  0:10:01  0:00:00  0:00:00  0:25:11          0       unknown
    cy       0:00:00  0:00:00  0:00:00  0:00:00  0:00:00  0:00:00          0       unknown

    Guests borrowed 7:50:05 of 8:15:16 idle.
    That was 89.3% useful, 8.5% saving, 2.1% moving, 0.0% lost, 0.0% unsaved.
    The network lost 720 and repeated 0 of 20,160 messages.

    """
  expect_output("- --log --save-every 2h", office, expected)
}

test "a copy whose keeper falls silent starts again at the next desktop" with scenarios {
  office = """
    run 1d
    copies 2
    job big 3h 6GB
    desktop ann
    desktop bob
      present 1-7 00:00-24:00
      unplugged 1 02:40-04:00
    desktop cy
      present 1-7 00:00-24:00
    desktop di
      present 1-7 00:00-24:00
    """
  expected = """
    day 1 00:25:11  big starts on ann from 0:00:00 (expected idle 0:25:09, load 0:10:02, save every 2:00:00)
    day 1 02:51:54  big is saved at 2:00:00 on cy, di
    day 1 04:01:54  big has its result

    Finished 1 of 1 job in 4:01:55.

    job   useful   saving   moving     lost  unsaved  stays  finished
    big  3:00:00  0:26:43  0:10:01  0:00:00  0:00:00      1  day 1 04:01:54

    desktop   useful   saving   moving     lost  unsaved   unused  evictions  typical idle
    ann      3:00:00  0:26:43  0:10:01  0:00:00  0:00:00  0:25:11          0       unknown
    bob      0:00:00  0:00:00  0:00:00  0:00:00  0:00:00  0:00:00          0       unknown
    cy       0:00:00  0:00:00  0:00:00  0:00:00  0:00:00  0:00:00          0       unknown
    di       0:00:00  0:00:00  0:00:00  0:00:00  0:00:00  0:00:00          0       unknown

    Guests borrowed 3:36:44 of 4:01:55 idle.
    That was 83.1% useful, 12.3% saving, 4.6% moving, 0.0% lost, 0.0% unsaved.
    The network lost 594 and repeated 0 of 12,610 messages.

    """
  expect_output("- --log --save-every 2h", office, expected)
}

test "a checkpoint that reached only one of two keepers doesn't count" with scenarios {
  office = """
    run 1d
    copies 2
    job big 5h 6GB
    desktop ann
      present 1 04:58-05:10
    desktop bob
      present 1-7 00:00-24:00
    desktop cy
      present 1-7 00:00-24:00
      unplugged 1 04:50-05:05
    desktop di
      present 1-7 00:00-24:00
    """
  expected = """
    day 1 00:25:11  big starts on ann from 0:00:00 (expected idle 0:25:09, load 0:10:02, save every 2:00:00)
    day 1 02:45:13  big is saved at 2:00:00 on bob, cy
    day 1 04:58:00  big leaves ann at 4:00:00: the owner came back
    day 1 05:10:11  big starts on ann from 2:00:00 (expected idle 4:57:49, load 0:10:02, save every 2:00:00)
    day 1 07:30:13  big is saved at 4:00:00 on bob, cy
    day 1 08:40:13  big has its result

    Finished 1 of 1 job in 8:40:14.

    job   useful   saving   moving     lost  unsaved  stays  finished
    big  5:00:00  0:42:50  0:20:02  2:00:00  0:00:00      2  day 1 08:40:13

    desktop   useful   saving   moving     lost  unsaved   unused  evictions  typical idle
    ann      5:00:00  0:42:50  0:20:02  2:00:00  0:00:00  0:25:22          1       4:58:00
    bob      0:00:00  0:00:00  0:00:00  0:00:00  0:00:00  0:00:00          0       unknown
    cy       0:00:00  0:00:00  0:00:00  0:00:00  0:00:00  0:00:00          0       unknown
    di       0:00:00  0:00:00  0:00:00  0:00:00  0:00:00  0:00:00          0       unknown

    Guests borrowed 8:02:52 of 8:28:14 idle.
    That was 62.1% useful, 8.9% saving, 4.1% moving, 24.9% lost, 0.0% unsaved.
    The network lost 214 and repeated 0 of 26,425 messages.

    """
  expect_output("- --log --save-every 2h", office, expected)
}

test "two copies get through a network that loses, repeats and delays" with scenarios {
  office = """
    run 3h
    loss 20%
    duplicates 10%
    delay 1s-4s
    copies 2
    job big 40m 600MB
    desktop ann
      present 1 00:30-24:00
    desktop bob
    desktop cy
      present 1 00:00-24:00
    """
  expected = """
    day 1 00:04:52  big starts on ann from 0:00:00 (expected idle 0:04:48, load 0:01:45, save every 0:04:06)
    day 1 00:15:02  big is saved at 0:06:46 on bob, cy
    day 1 00:25:30  big is saved at 0:15:52 on bob, cy
    day 1 00:30:00  big leaves ann at 0:20:11: the owner came back
    day 1 00:30:12  big starts on bob from 0:15:52 (expected idle 0:30:08, load 0:01:45, save every 0:10:16)
    day 1 00:45:09  big is saved at 0:28:11 on ann, cy
    day 1 00:58:54  big has its result

    Finished 1 of 1 job in 0:58:55.

    job   useful   saving   moving     lost  unsaved  stays  finished
    big  0:40:00  0:06:53  0:02:39  0:04:19  0:00:00      2  day 1 00:58:54

    desktop   useful   saving   moving     lost  unsaved   unused  evictions  typical idle
    ann      0:15:52  0:03:19  0:01:38  0:04:19  0:00:00  0:04:52          1       0:30:00
    bob      0:24:08  0:03:34  0:01:01  0:00:00  0:00:00  0:30:12          0       unknown
    cy       0:00:00  0:00:00  0:00:00  0:00:00  0:00:00  0:00:00          0       unknown

    Guests borrowed 0:53:51 of 1:28:55 idle.
    That was 74.3% useful, 12.8% saving, 4.9% moving, 8.0% lost, 0.0% unsaved.
    The network lost 554 and repeated 232 of 2,794 messages.

    """
  expect_output("- --log --seed 7", office, expected)
}

test "a save that's reported late counts, and the guest that's behind it starts again"
    with scenarios {
  office = """
    run 1h
    delay 8s
    job sums 1000s 50MB
    desktop ann
      present 1 00:06:41-24:00
    desktop bob
    """
  expected = """
    day 1 00:01:08  sums starts on ann from 0:00:00 (expected idle 0:00:52, load 0:00:21, save every 0:05:08)
    day 1 00:06:41  sums leaves ann at 0:05:08: the owner came back
    day 1 00:06:56  sums is saved at 0:05:08 on bob
    day 1 00:06:58  sums starts on bob from 0:00:00 (expected idle 0:06:42, load 0:00:21, save every 0:05:08)
    day 1 00:07:04  sums leaves bob at 0:00:00: a newer checkpoint turned up
    day 1 00:07:28  sums starts on bob from 0:05:08 (expected idle 0:07:12, load 0:00:21, save every 0:05:08)
    day 1 00:13:02  sums is saved at 0:10:16 on ann
    day 1 00:18:30  sums is saved at 0:15:24 on ann
    day 1 00:19:58  sums has its result

    Finished 1 of 1 job in 0:19:59.

    job    useful   saving   moving     lost  unsaved  stays  finished
    sums  0:16:40  0:00:58  0:00:32  0:00:00  0:00:00      3  day 1 00:19:58

    desktop   useful   saving   moving     lost  unsaved   unused  evictions  typical idle
    ann      0:05:08  0:00:05  0:00:20  0:00:00  0:00:00  0:01:08          1       0:06:41
    bob      0:11:32  0:00:53  0:00:12  0:00:00  0:00:00  0:07:22          0       unknown

    Guests borrowed 0:18:10 of 0:26:40 idle.
    That was 91.7% useful, 5.3% saving, 2.9% moving, 0.0% lost, 0.0% unsaved.
    The network lost 0 and repeated 0 of 519 messages.

    """
  expect_output("- --log --save-every 308s", office, expected)
}
