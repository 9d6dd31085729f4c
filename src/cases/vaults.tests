// A save goes to the vaults first.
import server/scenarios
import ../main { expect_output }

test "a save goes to a vault, and not to the laptop that's next in the file" with scenarios {
  office = """
    run 6h
    job big 3h 600MB
    desktop ann
      present 1 02:30-24:00
    desktop laptop
      present 1 00:00-24:00
      unplugged 1 02:20-24:00
    desktop bob
      present 1 00:00-02:00
    desktop tower
      vault
      present 1 00:00-24:00
    """
  expected = """
    day 1 00:02:41  big starts on ann from 0:00:00 (expected idle 0:02:39, load 0:01:02, save every 1:00:00)
    day 1 01:04:43  big is saved at 1:00:00 on tower
    day 1 02:05:44  big is saved at 2:00:00 on tower
    day 1 02:30:00  big leaves ann at 2:24:16: the owner came back
    day 1 02:30:11  big starts on bob from 2:00:00 (expected idle 0:30:09, load 0:01:02, save every 1:00:00)
    day 1 03:32:12  big has its result

    Finished 1 of 1 job in 3:32:13.

    job   useful   saving   moving     lost  unsaved  stays  finished
    big  3:00:00  0:03:03  0:02:02  0:24:16  0:00:00      2  day 1 03:32:12

    desktop   useful   saving   moving     lost  unsaved   unused  evictions  typical idle
    ann      2:00:00  0:02:02  0:01:01  0:24:16  0:00:00  0:02:41          1       2:30:00
    laptop   0:00:00  0:00:00  0:00:00  0:00:00  0:00:00  0:00:00          0       unknown
    bob      1:00:00  0:01:01  0:01:01  0:00:00  0:00:00  0:30:11          0       unknown
    tower    0:00:00  0:00:00  0:00:00  0:00:00  0:00:00  0:00:00          0       unknown

    Guests borrowed 3:29:21 of 4:02:13 idle.
    That was 86.0% useful, 1.5% saving, 1.0% moving, 11.6% lost, 0.0% unsaved.
    The network lost 434 and repeated 0 of 6,970 messages.

    """
  expect_output("- --log --save-every 1h", office, expected)
}

test "copies that the vaults can't take go to the desktops after the host" with scenarios {
  office = """
    run 4h
    copies 3
    job big 2h30m 600MB
    desktop bob
      present 1 00:00-24:00
    desktop cy
      present 1 00:00-24:00
    desktop ann
    desktop tower
      vault
      present 1 00:00-24:00
      unplugged 1 01:30-24:00
    desktop dee
      present 1 00:00-24:00
    """
  expected = """
    day 1 00:02:41  big starts on ann from 0:00:00 (expected idle 0:02:39, load 0:01:02, save every 1:00:00)
    day 1 01:04:43  big is saved at 1:00:00 on bob, tower, dee
    day 1 02:05:44  big is saved at 2:00:00 on bob, cy, dee
    day 1 02:36:44  big has its result

    Finished 1 of 1 job in 2:36:45.

    job   useful   saving   moving     lost  unsaved  stays  finished
    big  2:30:00  0:03:03  0:01:01  0:00:00  0:00:00      1  day 1 02:36:44

    desktop   useful   saving   moving     lost  unsaved   unused  evictions  typical idle
    bob      0:00:00  0:00:00  0:00:00  0:00:00  0:00:00  0:00:00          0       unknown
    cy       0:00:00  0:00:00  0:00:00  0:00:00  0:00:00  0:00:00          0       unknown
    ann      2:30:00  0:03:03  0:01:01  0:00:00  0:00:00  0:02:41          0       unknown
    tower    0:00:00  0:00:00  0:00:00  0:00:00  0:00:00  0:00:00          0       unknown
    dee      0:00:00  0:00:00  0:00:00  0:00:00  0:00:00  0:00:00          0       unknown

    Guests borrowed 2:34:04 of 2:36:45 idle.
    That was 97.4% useful, 2.0% saving, 0.7% moving, 0.0% lost, 0.0% unsaved.
    The network lost 401 and repeated 0 of 6,617 messages.

    """
  expect_output("- --log --save-every 1h", office, expected)
}

test "a vault takes a guest like any other desktop, and may be marked twice" with scenarios {
  office = """
    run 4h
    job big 1h45m 600MB
    desktop ann
      present 1 01:30-24:00
    desktop bob
      present 1 00:00-24:00
    desktop tower
      vault
      vault
      present 1 00:00-01:00
    """
  expected = """
    day 1 00:02:41  big starts on ann from 0:00:00 (expected idle 0:02:39, load 0:01:02, save every 1:00:00)
    day 1 01:04:43  big is saved at 1:00:00 on tower
    day 1 01:30:00  big leaves ann at 1:25:17: the owner came back
    day 1 01:30:11  big starts on tower from 1:00:00 (expected idle 0:30:09, load 0:01:02, save every 1:00:00)
    day 1 02:17:12  big has its result

    Finished 1 of 1 job in 2:17:13.

    job   useful   saving   moving     lost  unsaved  stays  finished
    big  1:45:00  0:02:02  0:02:02  0:25:17  0:00:00      2  day 1 02:17:12

    desktop   useful   saving   moving     lost  unsaved   unused  evictions  typical idle
    ann      1:00:00  0:01:01  0:01:01  0:25:17  0:00:00  0:02:41          1       1:30:00
    bob      0:00:00  0:00:00  0:00:00  0:00:00  0:00:00  0:00:00          0       unknown
    tower    0:45:00  0:01:01  0:01:01  0:00:00  0:00:00  0:30:11          0       unknown

    Guests borrowed 2:14:21 of 2:47:13 idle.
    That was 78.2% useful, 1.5% saving, 1.5% moving, 18.8% lost, 0.0% unsaved.
    The network lost 0 and repeated 0 of 3,649 messages.

    """
  expect_output("- --log --save-every 1h", office, expected)
}

test "a vault's guest saves to the other vault, and then to the desktop after it" with scenarios {
  office = """
    run 4h
    copies 2
    job big 1h30m 600MB
    desktop bob
      present 1 00:00-24:00
    desktop tower
      vault
    desktop cy
      present 1 00:00-24:00
    desktop attic
      vault
      present 1 00:00-24:00
    """
  expected = """
    day 1 00:02:41  big starts on tower from 0:00:00 (expected idle 0:02:39, load 0:01:02, save every 1:00:00)
    day 1 01:04:43  big is saved at 1:00:00 on cy, attic
    day 1 01:35:43  big has its result

    Finished 1 of 1 job in 1:35:44.

    job   useful   saving   moving     lost  unsaved  stays  finished
    big  1:30:00  0:02:02  0:01:01  0:00:00  0:00:00      1  day 1 01:35:43

    desktop   useful   saving   moving     lost  unsaved   unused  evictions  typical idle
    bob      0:00:00  0:00:00  0:00:00  0:00:00  0:00:00  0:00:00          0       unknown
    tower    1:30:00  0:02:02  0:01:01  0:00:00  0:00:00  0:02:41          0       unknown
    cy       0:00:00  0:00:00  0:00:00  0:00:00  0:00:00  0:00:00          0       unknown
    attic    0:00:00  0:00:00  0:00:00  0:00:00  0:00:00  0:00:00          0       unknown

    Guests borrowed 1:33:03 of 1:35:44 idle.
    That was 96.7% useful, 2.2% saving, 1.1% moving, 0.0% lost, 0.0% unsaved.
    The network lost 0 and repeated 0 of 3,353 messages.

    """
  expect_output("- --log --save-every 1h", office, expected)
}

test "a save goes to the first vault in touch, and one that comes back gets the next"
    with scenarios {
  office = """
    run 6h
    job big 3h30m 600MB
    desktop attic
      present 1 00:00-24:00
      vault
      unplugged 1 01:30-02:30
    desktop ann
    desktop bob
      present 1 00:00-24:00
    desktop tower
      present 1 00:00-24:00
      vault
    """
  expected = """
    day 1 00:02:41  big starts on ann from 0:00:00 (expected idle 0:02:39, load 0:01:02, save every 1:00:00)
    day 1 01:04:43  big is saved at 1:00:00 on attic
    day 1 02:05:44  big is saved at 2:00:00 on tower
    day 1 03:06:45  big is saved at 3:00:00 on attic
    day 1 03:37:45  big has its result

    Finished 1 of 1 job in 3:37:46.

    job   useful   saving   moving     lost  unsaved  stays  finished
    big  3:30:00  0:04:04  0:01:01  0:00:00  0:00:00      1  day 1 03:37:45

    desktop   useful   saving   moving     lost  unsaved   unused  evictions  typical idle
    attic    0:00:00  0:00:00  0:00:00  0:00:00  0:00:00  0:00:00          0       unknown
    ann      3:30:00  0:04:04  0:01:01  0:00:00  0:00:00  0:02:41          0       unknown
    bob      0:00:00  0:00:00  0:00:00  0:00:00  0:00:00  0:00:00          0       unknown
    tower    0:00:00  0:00:00  0:00:00  0:00:00  0:00:00  0:00:00          0       unknown

    Guests borrowed 3:35:05 of 3:37:46 idle.
    That was 97.6% useful, 1.9% saving, 0.5% moving, 0.0% lost, 0.0% unsaved.
    The network lost 360 and repeated 0 of 7,136 messages.

    """
  expect_output("- --log --save-every 1h", office, expected)
}

test "a vault that comes back gets the next save, though it follows at once" with scenarios {
  office = """
    run 12m
    job a 3h 600MB
    desktop ann
    desktop bob
      present 1 00:00-24:00
    desktop tower
      vault
      present 1 00:00-24:00
      unplugged 1 00:00-00:05
    """
  expected = """
    day 1 00:02:41  a starts on ann from 0:00:00 (expected idle 0:02:39, load 0:01:02, save every 0:00:01)
    day 1 00:04:44  a is saved at 0:00:01 on bob
    day 1 00:05:46  a is saved at 0:00:02 on bob
    day 1 00:06:48  a is saved at 0:00:03 on tower
    day 1 00:07:50  a is saved at 0:00:04 on tower
    day 1 00:08:52  a is saved at 0:00:05 on tower
    day 1 00:09:54  a is saved at 0:00:06 on tower
    day 1 00:10:56  a is saved at 0:00:07 on tower
    day 1 00:11:58  a is saved at 0:00:08 on tower

    Finished 0 of 1 job in 0:12:00.

    job   useful   saving   moving     lost  unsaved  stays  finished
    a    0:00:08  0:08:09  0:01:01  0:00:00  0:00:01      1  no, 0% stored

    desktop   useful   saving   moving     lost  unsaved   unused  evictions  typical idle
    ann      0:00:08  0:08:09  0:01:01  0:00:00  0:00:01  0:02:41          0       unknown
    bob      0:00:00  0:00:00  0:00:00  0:00:00  0:00:00  0:00:00          0       unknown
    tower    0:00:00  0:00:00  0:00:00  0:00:00  0:00:00  0:00:00          0       unknown

    Guests borrowed 0:09:19 of 0:12:00 idle.
    That was 1.4% useful, 87.5% saving, 10.9% moving, 0.0% lost, 0.2% unsaved.
    The network lost 30 and repeated 0 of 1,388 messages.

    """
  expect_output("- --log --save-every 1s", office, expected)
}

test "a save whose vault falls silent starts again at the desktop after the host" with scenarios {
  office = """
    run 5h
    job big 2h30m 6GB
    desktop ann
    desktop bob
      present 1 00:00-24:00
    desktop tower
      vault
      present 1 00:00-24:00
      unplugged 1 01:40-01:45
    """
  expected = """
    day 1 00:25:11  big starts on ann from 0:00:00 (expected idle 0:25:09, load 0:10:02, save every 1:00:00)
    day 1 01:51:54  big is saved at 1:00:00 on bob
    day 1 03:01:55  big is saved at 2:00:00 on tower
    day 1 03:41:55  big has its result

    Finished 1 of 1 job in 3:41:56.

    job   useful   saving   moving     lost  unsaved  stays  finished
    big  2:30:00  0:36:44  0:10:01  0:00:00  0:00:00      1  day 1 03:41:55

    desktop   useful   saving   moving     lost  unsaved   unused  evictions  typical idle
    ann      2:30:00  0:36:44  0:10:01  0:00:00  0:00:00  0:25:11          0       unknown
    bob      0:00:00  0:00:00  0:00:00  0:00:00  0:00:00  0:00:00          0       unknown
    tower    0:00:00  0:00:00  0:00:00  0:00:00  0:00:00  0:00:00          0       unknown

    Guests borrowed 3:16:45 of 3:41:56 idle.
    That was 76.2% useful, 18.7% saving, 5.1% moving, 0.0% lost, 0.0% unsaved.
    The network lost 144 and repeated 0 of 10,680 messages.

    """
  expect_output("- --log --save-every 1h", office, expected)
}

test "a silent vault's copy starts again after the save's last keeper" with scenarios {
  office = """
    run 5h
    copies 2
    job big 2h30m 6GB
    desktop ann
    desktop bob
      present 1 00:00-24:00
    desktop cy
      present 1 00:00-24:00
    desktop tower
      vault
      present 1 00:00-24:00
      unplugged 1 01:40-01:45
    """
  expected = """
    day 1 00:25:11  big starts on ann from 0:00:00 (expected idle 0:25:09, load 0:10:02, save every 1:00:00)
    day 1 01:51:54  big is saved at 1:00:00 on bob, cy
    day 1 03:01:55  big is saved at 2:00:00 on bob, tower
    day 1 03:41:55  big has its result

    Finished 1 of 1 job in 3:41:56.

    job   useful   saving   moving     lost  unsaved  stays  finished
    big  2:30:00  0:36:44  0:10:01  0:00:00  0:00:00      1  day 1 03:41:55

    desktop   useful   saving   moving     lost  unsaved   unused  evictions  typical idle
    ann      2:30:00  0:36:44  0:10:01  0:00:00  0:00:00  0:25:11          0       unknown
    bob      0:00:00  0:00:00  0:00:00  0:00:00  0:00:00  0:00:00          0       unknown
    cy       0:00:00  0:00:00  0:00:00  0:00:00  0:00:00  0:00:00          0       unknown
    tower    0:00:00  0:00:00  0:00:00  0:00:00  0:00:00  0:00:00          0       unknown

    Guests borrowed 3:16:45 of 3:41:56 idle.
    That was 76.2% useful, 18.7% saving, 5.1% moving, 0.0% lost, 0.0% unsaved.
    The network lost 144 and repeated 0 of 14,420 messages.

    """
  expect_output("- --log --save-every 1h", office, expected)
}

test "a save that runs out of keepers goes to the matchmaker, though the first vault is back"
    with scenarios {
  office = """
    run 5h
    job big 2h30m 6GB
    desktop attic
      vault
      present 1 00:00-24:00
      unplugged 1 01:30-01:38
    desktop ann
    desktop tower
      vault
      present 1 00:00-24:00
      unplugged 1 01:40-24:00
    """
  expected = """
    day 1 00:25:11  big starts on ann from 0:00:00 (expected idle 0:25:09, load 0:10:02, save every 1:00:00)
    day 1 01:51:53  big is saved at 1:00:00 on the matchmaker
    day 1 03:01:55  big is saved at 2:00:00 on attic
    day 1 03:41:55  big has its result

    Finished 1 of 1 job in 3:41:56.

    job   useful   saving   moving     lost  unsaved  stays  finished
    big  2:30:00  0:36:44  0:10:01  0:00:00  0:00:00      1  day 1 03:41:55

    desktop   useful   saving   moving     lost  unsaved   unused  evictions  typical idle
    attic    0:00:00  0:00:00  0:00:00  0:00:00  0:00:00  0:00:00          0       unknown
    ann      2:30:00  0:36:44  0:10:01  0:00:00  0:00:00  0:25:11          0       unknown
    tower    0:00:00  0:00:00  0:00:00  0:00:00  0:00:00  0:00:00          0       unknown

    Guests borrowed 3:16:45 of 3:41:56 idle.
    That was 76.2% useful, 18.7% saving, 5.1% moving, 0.0% lost, 0.0% unsaved.
    The network lost 894 and repeated 0 of 10,676 messages.

    """
  expect_output("- --log --save-every 1h", office, expected)
}
