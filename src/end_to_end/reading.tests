// How the command reads its CSV.
import server/scenarios { CommandResult }
import ../main { run_tool }

test "whole, include and group can each only be there once" with scenarios {
  twice = each("group,Group", "whole, WHOLE", "include,include")
  expect run_tool("", "name,scale,min,max,{twice}\nA,linear,0,10,x,y\n")
    == CommandResult { exit_code: 2, stderr: "ticks: line 1: two columns have the same name\n" }
}

test "any white space is dropped from the ends of cells and headings" with scenarios {
  input = """
    name,scale,min,max,whole\u{a0},\u{2009}group
    North,linear,0,40,,Stores
    South\u{a0},\u{a0}linear,0,970\u{202f},\u{a0},Stores\u{a0}
    West,linear,0,300,,"\u{3000}Stores \u{a0}"
    Years,linear,2015,2025,yes\u{a0},\u{a0}

    """

  stdout = """
    North: rescaled (the ends of the axis move)
      data    0 to 40, linear, 400 px, group Stores
      old     #############################################################
              +--------------+--------------+--------------+--------------+
              0             10             20             30             40
      new     ###
              +-----------+-----------+-----------+-----------+-----------+
              0          200         400         600         800        1000

    South: same (nothing changes)
      data    0 to 970, linear, 400 px, group Stores
      old     ###########################################################
              +-----------+-----------+-----------+-----------+-----------+
              0          200         400         600         800        1000
      new     ###########################################################
              +-----------+-----------+-----------+-----------+-----------+
              0          200         400         600         800        1000

    West: rescaled (the ends of the axis move)
      data    0 to 300, linear, 400 px, group Stores
      old     #############################################################
              +---------+---------+---------+---------+---------+---------+
              0        50        100       150       200       250       300
      new     ###################
              +-----------+-----------+-----------+-----------+-----------+
              0          200         400         600         800        1000

    Years: rescaled (the ends of the axis move)
      data    2015 to 2025, linear, 400 px, whole
      old          ###################################################
              +---------+---------+---------+---------+---------+---------+
            2014      2016      2018      2020      2022      2024      2026
      new     #############################################################
              +-----+-----+-----+-----+-----+-----+-----+-----+-----+-----+
            2015  2016  2017  2018  2019  2020  2021  2022  2023  2024  2025

    3 of 4 charts would look different: 3 rescaled

    """

  expect run_tool("", input) == CommandResult { stdout }
}

test "a no-break space between other characters stays" with scenarios {
  input = """
    name,scale,min,max,include,group
    New\u{a0}York,linear,0,40,,East\u{a0}coast
    Boston,linear,0,970,,East coast
    Target,linear,0,40,1\u{a0}000,
    Bars,linear,35,97,\u{a0}0\u{a0},

    """

  stdout = """
    New\u{a0}York: same (nothing changes)
    Boston: same (nothing changes)
    Bars: rescaled (the ends of the axis move)
    1 of 3 charts would look different: 1 rescaled; 1 row couldn't be read

    """

  stderr = "ticks: line 4: include has to be decimal numbers within the range of a double, with spaces between\n"
  expect run_tool("--brief", input) == CommandResult { exit_code: 2, stdout, stderr }
}

test "a quote is an ordinary character in a cell that doesn't begin with one" with scenarios {
  input = """
    name,scale,min,max,group
    12" pipe,linear,0,40,2" bore
    Cards 3"" x 5",linear,0,97,
    Gauge,linear,0,12",
    "Hose, 6""\",linear,0,970, "2"" bore"

    """

  stdout = """
    12" pipe: rescaled (the ends of the axis move)
      data    0 to 40, linear, 400 px, group 2" bore
      old     #############################################################
              +--------------+--------------+--------------+--------------+
              0             10             20             30             40
      new     ###
              +-----------+-----------+-----------+-----------+-----------+
              0          200         400         600         800        1000

    Cards 3"" x 5": same (nothing changes)
      data    0 to 97, linear, 400 px
      old     ###########################################################
              +-----------+-----------+-----------+-----------+-----------+
              0          20          40          60          80          100
      new     ###########################################################
              +-----------+-----------+-----------+-----------+-----------+
              0          20          40          60          80          100

    Hose, 6": same (nothing changes)
      data    0 to 970, linear, 400 px, group 2" bore
      old     ###########################################################
              +-----------+-----------+-----------+-----------+-----------+
              0          200         400         600         800        1000
      new     ###########################################################
              +-----------+-----------+-----------+-----------+-----------+
              0          200         400         600         800        1000

    1 of 3 charts would look different: 1 rescaled; 1 row couldn't be read

    """

  stderr = "ticks: line 4: max has to be a decimal number that's within the range of a double\n"
  expect run_tool("", input) == CommandResult { exit_code: 2, stdout, stderr }
}

test "text after a closing quote stops the run" with scenarios {
  input = """
    name,scale,min,max
    12" pipe,linear,0,40
    "Chef" knife,linear,0,97

    """

  stderr = "ticks: line 3: there's text after a cell's closing quote\n"
  expect run_tool("", input) == CommandResult { exit_code: 2, stderr }
}

test "a width is read as min is, and has to be exactly whole" with scenarios {
  input = """
    name,scale,min,max,width
    A,linear,0,97,400.0
    B,linear,0,97,1.6e2
    C,linear,0,97,400.5
    D,linear,0,97,400.00000000000000000001
    E,linear,0,97,0.0
    F,linear,0,97,2147483648.0
    G,linear,0,97,1e999999999
    H,linear,0,97,8000e-1

    """

  stdout = """
    A: same (nothing changes)
      data    0 to 97, linear, 400 px
      old     ###########################################################
              +-----------+-----------+-----------+-----------+-----------+
              0          20          40          60          80          100
      new     ###########################################################
              +-----------+-----------+-----------+-----------+-----------+
              0          20          40          60          80          100

    B: same (nothing changes)
      data    0 to 97, linear, 160 px
      old     ###########################################################
              +-----------------------------+-----------------------------+
              0                            50                            100
      new     ###########################################################
              +-----------------------------+-----------------------------+
              0                            50                            100

    H: same (nothing changes)
      data    0 to 97, linear, 800 px
      old     ###########################################################
              +-----+-----+-----+-----+-----+-----+-----+-----+-----+-----+
              0    10    20    30    40    50    60    70    80    90    100
      new     ###########################################################
              +-----+-----+-----+-----+-----+-----+-----+-----+-----+-----+
              0    10    20    30    40    50    60    70    80    90    100

    0 of 3 charts would look different; 5 rows couldn't be read

    """

  stderr = """
    ticks: line 4: the width has to be a whole number of pixels, from 1 to 2147483647
    ticks: line 5: the width has to be a whole number of pixels, from 1 to 2147483647
    ticks: line 6: the width has to be a whole number of pixels, from 1 to 2147483647
    ticks: line 7: the width has to be a whole number of pixels, from 1 to 2147483647
    ticks: line 8: the width has to be a whole number of pixels, from 1 to 2147483647

    """

  expect run_tool("", input) == CommandResult { exit_code: 2, stdout, stderr }
}

test "a byte-order mark, CR LF, empty lines and unused columns make no difference" with scenarios {
  input = """
    \u{feff}\u{a0}"Max"\u{a0},Note,MIN,note,Scale,Name\r
    97,x,0,y,LINEAR,\u{a0}"CPU, all"\u{2009}\r
    1.5\r,,1,,linear,Load\r
    \r
    9e4,,+1,,Log," Requests "\r

    """

  stdout = """
    CPU, all: same (nothing changes)
    Load: fixed (data runs off the top)
    Requests: same (nothing changes)
    1 of 3 charts would look different: 1 fixed

    """

  expect run_tool("--brief -", input) == CommandResult { stdout }
}

test "bad rows are named by their lines as written, and the other rows are compared"
    with scenarios {
  input = """
    name,scale,min,max

    "Two
    lines",linear,0,97
    Pie,pie,0,1
    Queue,log,-5,10
    Huge,linear,0,1e309
    Tiny,linear,1e-400,1
    Backward,linear,1.00000000000000000001,1

    """

  stdout = """
    Two\u{fffd}lines: same (nothing changes)
    Queue: refused (a logarithmic axis can't show zero or a negative value)
    1 of 2 charts would look different: 1 refused; 4 rows couldn't be read

    """

  stderr = """
    ticks: line 5: the scale has to be linear or log
    ticks: line 7: max has to be a decimal number that's within the range of a double
    ticks: line 8: min has to be a decimal number that's within the range of a double
    ticks: line 9: min is above max

    """

  expect run_tool("--brief", input) == CommandResult { exit_code: 2, stdout, stderr }
}

test "a line of only spaces stops the run" with scenarios {
  input = """
    name,scale,min,max
    CPU,linear,0,97
     \u{a0}
    Load,linear,1,1.5

    """

  stderr = "ticks: line 3: a row has a different number of cells than the header\n"
  expect run_tool("", input) == CommandResult { exit_code: 2, stderr }
}
