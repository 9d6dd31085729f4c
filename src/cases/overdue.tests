// A save or a load that takes too long moves on, though its keeper is still in touch.
import server/scenarios
import ../main { expect_output }
import ../rooms { repeated }
import ../units { show_length }

// An hour's outages. Each two minutes from the `first` on have one, between these seconds of them.
fn every_two_minutes(from: Int, to: Int, first: Int = 0) -> Text {
  spans = repeated((from, to), cycle: 120, times: 30)[first..]
  spans.map(span => "{show_length(span.0)}-{show_length(span.1)}").join(" ")
}

test "a save ends though its host and its vault are plugged in by turns" with scenarios {
  office = """
    run 1h
    job big 10m 600MB
    desktop bob
      present 1 00:00-24:00
    desktop ann
      unplugged 1 {every_two_minutes(0, 60)}
    desktop tower
      vault
      present 1 00:00-24:00
      unplugged 1 {every_two_minutes(60, 120)}
    """
  expected = """
    day 1 00:03:11  big starts on ann from 0:00:00 (expected idle 0:03:09, load 0:01:02, save every 0:02:33)
    day 1 00:17:50  big is saved at 0:04:26 on the matchmaker
    day 1 00:25:27  big has its result

    Finished 1 of 1 job in 0:25:28.

    job   useful   saving   moving     lost  unsaved  stays  finished
    big  0:10:00  0:10:14  0:02:03  0:00:00  0:00:00      1  day 1 00:25:27

    desktop   useful   saving   moving     lost  unsaved   unused  evictions  typical idle
    bob      0:00:00  0:00:00  0:00:00  0:00:00  0:00:00  0:00:00          0       unknown
    ann      0:10:00  0:10:14  0:02:03  0:00:00  0:00:00  0:03:11          0       unknown
    tower    0:00:00  0:00:00  0:00:00  0:00:00  0:00:00  0:00:00          0       unknown

    Guests borrowed 0:22:17 of 0:25:28 idle.
    That was 44.9% useful, 45.9% saving, 9.2% moving, 0.0% lost, 0.0% unsaved.
    The network lost 708 and repeated 0 of 1,459 messages.

    """
  expect_output("- --log", office, expected)
}

test "a save doesn't crawl on to a vault that's barely there" with scenarios {
  office = """
    run 1h
    copies 2
    job big 8m 600MB
    desktop ann
    desktop bob
      present 1 00:00-24:00
    desktop tower
      vault
      present 1 00:00-24:00
      unplugged 1 {every_two_minutes(2, 120)}
    """
  expected = """
    day 1 00:02:41  big starts on ann from 0:00:00 (expected idle 0:02:39, load 0:01:02, save every 0:02:20)
    day 1 00:14:46  big is saved at 0:03:56 on the matchmaker
    day 1 00:19:51  big has its result

    Finished 1 of 1 job in 0:19:52.

    job   useful   saving   moving     lost  unsaved  stays  finished
    big  0:08:00  0:08:10  0:01:01  0:00:00  0:00:00      1  day 1 00:19:51

    desktop   useful   saving   moving     lost  unsaved   unused  evictions  typical idle
    ann      0:08:00  0:08:10  0:01:01  0:00:00  0:00:00  0:02:41          0       unknown
    bob      0:00:00  0:00:00  0:00:00  0:00:00  0:00:00  0:00:00          0       unknown
    tower    0:00:00  0:00:00  0:00:00  0:00:00  0:00:00  0:00:00          0       unknown

    Guests borrowed 0:17:11 of 0:19:52 idle.
    That was 46.6% useful, 47.5% saving, 5.9% moving, 0.0% lost, 0.0% unsaved.
    The network lost 472 and repeated 0 of 1,327 messages.

    """
  expect_output("- --log", office, expected)
}

test "a copy to the matchmaker keeps its pieces when it's overdue" with scenarios {
  office = """
    run 1h
    job big 6m 600MB
    desktop ann
      unplugged 1 00:08:15-00:10 00:10:15-00:12 00:12:15-00:14 00:14:15-00:16 00:16:15-00:18 00:18:15-00:20
    """
  expected = """
    day 1 00:02:41  big starts on ann from 0:00:00 (expected idle 0:02:39, load 0:01:02, save every 0:05:00)
    day 1 00:18:03  big is saved at 0:05:00 on the matchmaker
    day 1 00:21:00  big has its result

    Finished 1 of 1 job in 0:21:01.

    job   useful   saving   moving     lost  unsaved  stays  finished
    big  0:06:00  0:11:19  0:01:01  0:00:00  0:00:00      1  day 1 00:21:00

    desktop   useful   saving   moving     lost  unsaved   unused  evictions  typical idle
    ann      0:06:00  0:11:19  0:01:01  0:00:00  0:00:00  0:02:41          0       unknown

    Guests borrowed 0:18:20 of 0:21:01 idle.
    That was 32.7% useful, 61.7% saving, 5.5% moving, 0.0% lost, 0.0% unsaved.
    The network lost 617 and repeated 0 of 1,109 messages.

    """
  expect_output("- --log --save-every 5m", office, expected)
}

test "a load doesn't stick beside a steady second keeper" with scenarios {
  office = """
    run 1h
    copies 2
    job big 6m 600MB
    desktop cat
      present 1 00:10-24:00
    desktop tower
      present 1 00:00-24:00
      unplugged 1 {every_two_minutes(60, 120, first: 5)}
    desktop bob
      present 1 00:00-24:00
    desktop ann
      present 1 00:00-00:09
      unplugged 1 {every_two_minutes(0, 60, first: 5)}
    """
  expected = """
    day 1 00:02:41  big starts on cat from 0:00:00 (expected idle 0:02:39, load 0:01:02, save every 0:02:20)
    day 1 00:08:39  big is saved at 0:03:56 on tower, bob
    day 1 00:10:00  big leaves cat at 0:05:17: the owner came back
    day 1 00:11:41  big starts on ann from 0:03:56 (expected idle 0:02:39, load 0:01:02, save every 0:02:20)
    day 1 00:24:00  big has its result

    Finished 1 of 1 job in 0:24:01.

    job   useful   saving   moving     lost  unsaved  stays  finished
    big  0:06:00  0:03:02  0:09:16  0:01:21  0:00:00      2  day 1 00:24:00

    desktop   useful   saving   moving     lost  unsaved   unused  evictions  typical idle
    cat      0:03:56  0:01:01  0:01:01  0:01:21  0:00:00  0:02:41          1       0:10:00
    tower    0:00:00  0:00:00  0:00:00  0:00:00  0:00:00  0:00:00          0       unknown
    bob      0:00:00  0:00:00  0:00:00  0:00:00  0:00:00  0:00:00          0       unknown
    ann      0:02:04  0:02:01  0:08:15  0:00:00  0:00:00  0:02:41          0       unknown

    Guests borrowed 0:19:39 of 0:25:01 idle.
    That was 30.5% useful, 15.4% saving, 47.2% moving, 6.9% lost, 0.0% unsaved.
    The network lost 581 and repeated 0 of 1,775 messages.

    """
  expect_output("- --log", office, expected)
}
