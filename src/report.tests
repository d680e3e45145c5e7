// The whole text that --report prints.
import server/scenarios
import ./main { expect_printed }
import ./samples { hobart, london }

test "London's report for April to September" with scenarios {
  expected = """
    The herb bed at Elm Row
    Season: full sun, 7:30 a day, 3:26 after noon
    Apr: full sun, 7:09 a day, 3:33 after noon
      sunny 07:04-07:36 09:00-12:27 14:38-16:44
      dappled 12:27-14:38
    May: full sun, 8:01 a day, 3:54 after noon
      sunny 06:19-07:42 09:18-13:19 13:43-16:25
    Jun: full sun, 8:57 a day, 4:18 after noon
      sunny 03:49-03:53 05:54-07:53 09:18-16:18
    Jul: full sun, 8:38 a day, 4:16 after noon
      sunny 06:04-07:48 09:19-16:20
    Aug: full sun, 6:36 a day, 2:54 after noon
      sunny 06:44-07:36 09:10-12:40 14:24-16:39
    Sep: part sun, 5:36 a day, 1:41 after noon
      sunny 07:36-07:59 08:18-12:17 14:50-16:13
    Without Birch (6): full sun, 8:49 a day, 3:26 after noon
    Without Oak (5): full sun, 8:29 a day, 4:25 after noon
    Without Brick wall (4): full sun, 8:19 a day, 3:26 after noon
    Without Holly (7): full sun, 8:14 a day, 4:10 after noon
    Without West fence (3): full sun, 8:01 a day, 3:57 after noon
    Without House (1): full sun, 7:30 a day, 3:26 after noon
    Without Studio (2): full sun, 7:30 a day, 3:26 after noon

    """

  expect_printed("- --report --season Apr-Sep", london, expected)
}

test "a report gives names whole, and a repeated month once" with scenarios {
  expected = """
    Hobart border
    Season: part sun, 4:08 a day, 1:11 after noon
    Oct: part sun, 5:29 a day, 1:36 after noon
      sunny 05:28-08:30 13:33-14:22
      dappled 08:30-13:33
    Nov: part shade, 3:30 a day, 0:58 after noon
      sunny 04:47-08:17 13:44-14:43
    Dec: part shade, 3:52 a day, 1:07 after noon
      sunny 04:26-08:14 13:46-14:54
    Jan: part shade, 3:40 a day, 1:02 after noon
      sunny 04:36-08:15 13:46-14:49
    Without Walnut by the gate, the one that the neighbours own (2): full sun, 8:53 a day, 2:41 after noon
    Without House (1): full sun, 7:38 a day, 4:41 after noon

    """

  expect_printed("- --report --season Oct-Jan,Dec", hobart, expected)
}

test "just under six hours is part sun" with scenarios {
  input = """
    \{"name": "Alley", "latitude": 45, "obstacles": [
      \{"type": "wall", "name": "East", "from": [3, -12], "to": [3, 12], "height": 3.36},
      \{"type": "wall", "name": "West", "from": [-3, -12], "to": [-3, 12], "height": 3.2}]}

    """

  expected = """
    Alley
    Season: part sun, 5:59 a day, 3:03 after noon
    May: part sun, 5:49 a day, 2:57 after noon
      sunny 09:09-14:58
    Jun: full sun, 6:10 a day, 3:08 after noon
      sunny 08:58-15:09
    Without East (1): full sun, 9:31 a day, 3:03 after noon
    Without West (2): full sun, 9:24 a day, 6:27 after noon

    """

  expect_printed("- --report --season May-Jun", input, expected)
}

test "exactly six hours is full sun" with scenarios {
  input = """
    \{"name": "Pole", "latitude": 90, "obstacles": [
      \{"type": "wall", "name": "East", "from": [5, -5], "to": [5, 5], "height": 9},
      \{"type": "wall", "name": "North", "from": [5, 5], "to": [-5, 5], "height": 9},
      \{"type": "wall", "name": "West", "from": [-5, 5], "to": [-5, 0], "height": 9},
      \{"type": "wall", "name": "South", "from": [0, -5], "to": [5, -5], "height": 9}]}

    """

  expected = """
    Pole
    Season: part shade, 2:57 a day, 2:57 after noon
    Jun: full sun, 6:00 a day, 6:00 after noon
      sunny 12:00-18:00
    Dec: low light, 0:00 a day, 0:00 after noon
    Without East (1): part sun, 5:54 a day, 2:57 after noon
    Without North (2): part sun, 5:54 a day, 4:25 after noon
    Without West (3): part sun, 4:25 a day, 4:25 after noon
    Without South (4): part sun, 4:25 a day, 2:57 after noon

    """

  expect_printed("- --report --season Jun,Dec", input, expected)
}

test "a report covers the year by default, with midnight sun and polar night" with scenarios {
  input = """
    \{"latitude": 69.6, "obstacles": [
      \{"type": "wall", "name": "Fence", "from": [-3, -2], "to": [3, -2], "height": 2},
      \{"type": "wall", "name": "Fence", "from": [-3, -2], "to": [3, -2], "height": 2},
      \{"type": "tree", "name": "Dead elm", "at": [5, -3], "height": 8, "spread": 6, "crown_base": 1,
       "leaves": "never"}]}

    """

  expected = """
    Sun paths
    Season: part shade, 3:37 a day, 2:04 after noon
    Jan: low light, 0:00 a day, 0:00 after noon
    Feb: low light, 0:00 a day, 0:00 after noon
    Mar: low light, 0:32 a day, 0:20 after noon
      sunny 06:22-08:19 15:41-17:38
    Apr: part sun, 4:12 a day, 2:26 after noon
      sunny 04:08-07:13 15:26-19:52
      dappled 07:13-08:34
    May: full sun, 8:35 a day, 4:52 after noon
      sunny 01:31-06:58 14:46-22:29
      dappled 06:58-09:14
    Jun: full sun, 12:22 a day, 7:03 after noon
      sunny 00:00-06:56 10:30-10:41 13:19-24:00
      dappled 06:56-10:30
    Jul: full sun, 10:19 a day, 5:53 after noon
      sunny 00:00-06:56 14:03-24:00
      dappled 06:56-09:57
    Aug: part sun, 5:35 a day, 3:11 after noon
      sunny 03:12-07:05 15:21-20:48
      dappled 07:05-08:39
    Sep: low light, 1:34 a day, 0:57 after noon
      sunny 05:29-07:37 15:35-18:31
      dappled 07:37-08:25
    Oct: low light, 0:00 a day, 0:00 after noon
      sunny 07:36-08:11 15:49-16:24
    Nov: low light, 0:00 a day, 0:00 after noon
    Dec: low light, 0:00 a day, 0:00 after noon
    Without Dead elm (3): part sun, 4:08 a day, 2:04 after noon
    Without Fence (1): part shade, 3:37 a day, 2:04 after noon
    Without Fence (2): part shade, 3:37 a day, 2:04 after noon

    """

  expect_printed("- --report", input, expected)
}

test "a cloister on a map grid leaves out its courtyard" with scenarios {
  input = """
    \{"name": "Cloister garth", "latitude": 43.8, "spot": [530001, 180002], "obstacles": [
      \{"type": "building", "name": "Cloister",
       "corners": [[529991, 179991], [530009, 179991], [530009, 180009], [529991, 180009], [529991, 179991],
                   [529995, 179995], [529995, 180005], [530005, 180005], [530005, 179995], [529995, 179995]],
       "height": 4.5},
      \{"type": "tree", "name": "Quince", "at": [529998, 179999], "height": 4, "spread": 3,
       "leaves": "Apr-Oct"}]}
    """

  expected = """
    Cloister garth
    Season: part shade, 3:43 a day, 2:01 after noon
    Mar: part sun, 4:13 a day, 2:06 after noon
      sunny 09:53-13:19
      dappled 13:19-14:50
    Jun: full sun, 7:03 a day, 4:01 after noon
      sunny 08:58-16:02
    Dec: low light, 0:00 a day, 0:00 after noon
    Without Cloister (1): full sun, 9:24 a day, 4:31 after noon
    Without Quince (2): part shade, 3:58 a day, 2:16 after noon

    """

  expect_printed(`- --report --season "Mar, Jun, Dec"`, input, expected)
}

test "a spot under a tree is dappled once the leaves fall" with scenarios {
  input = """
    \{"name": "Under the flame tree", "latitude": -12.5, "obstacles": [
      \{"type": "tree", "name": "Flame tree", "at": [0, 0], "height": 9, "spread": 12, "crown_base": 3,
       "leaves": "Oct-Jun"},
      \{"type": "wall", "name": "Screen", "from": [-4, -3], "to": [-4, 6], "height": 2.5}]}
    """

  expected = """
    Under the flame tree
    Season: part sun, 4:56 a day, 1:47 after noon
    Jun: part shade, 3:47 a day, 1:12 after noon
      sunny 06:22-09:43 14:17-15:31
    Jul: full sun, 6:03 a day, 2:20 after noon
      sunny 06:20-09:36 14:24-15:33
      dappled 09:36-14:24
    Without Flame tree (1): full sun, 8:26 a day, 3:32 after noon
    Without Screen (2): full sun, 6:19 a day, 3:09 after noon

    """

  expect_printed("- --report --season june-July", input, expected)
}
