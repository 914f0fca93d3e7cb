// What the command prints for charts that use the columns include, whole and group.
import server/scenarios { CommandResult }
import ../main { run_tool }

test "an axis reaches the included values, and the bars show only the data" with scenarios {
  input = """
    name,scale,min,max,include
    Bars,linear,35,97,0
    Losses,linear,-80,-45,0
    Latency,log,20,90,1000 1

    """

  stdout = """
    Bars: rescaled (the ends of the axis move)
      data    35 to 97, linear, 400 px, including 0
      old         ######################################################
              +--------+-------+--------+-------+--------+-------+--------+
             30       40      50       60      70       80      90       100
      new                          ######################################
              +-----------+-----------+-----------+-----------+-----------+
              0          20          40          60          80          100

    Losses: rescaled (the ends of the axis move)
      data    -80 to -45, linear, 400 px, including 0
      old     ######################################################
              +--------------+--------------+--------------+--------------+
             -80            -70            -60            -50            -40
      new     ###########################
              +--------------+--------------+--------------+--------------+
             -80            -60            -40            -20             0

    Latency: rescaled (the ends of the axis move)
      data    20 to 90, logarithmic, 400 px, including 1000 1
      old                       ########################################
              +-----------------------------------------------------------+
             10                                                          100
      new                               ##############
              +-------------------+-------------------+-------------------+
              1                  10                  100                1000

    3 of 3 charts would look different: 3 rescaled

    """

  expect run_tool("", input) == CommandResult { stdout }
}

test "a whole chart has whole ticks" with scenarios {
  input = """
    name,scale,min,max,Whole
    Years,linear,2015,2025,yes
    Outages,linear,0,3, YES 
    Rate,linear,0,3,no
    Mean,linear,5.37,5.37,yes

    """

  stdout = """
    Years: rescaled (the ends of the axis move)
      data    2015 to 2025, linear, 400 px, whole
      old          ###################################################
              +---------+---------+---------+---------+---------+---------+
            2014      2016      2018      2020      2022      2024      2026
      new     #############################################################
              +-----+-----+-----+-----+-----+-----+-----+-----+-----+-----+
            2015  2016  2017  2018  2019  2020  2021  2022  2023  2024  2025

    Outages: respaced (the ticks between the ends move)
      data    0 to 3, linear, 400 px, whole
      old     #############################################################
              +---------+---------+---------+---------+---------+---------+
             0.0       0.5       1.0       1.5       2.0       2.5       3.0
      new     #############################################################
              +-------------------+-------------------+-------------------+
              0                   1                   2                   3

    Rate: same (nothing changes)
      data    0 to 3, linear, 400 px
      old     #############################################################
              +---------+---------+---------+---------+---------+---------+
             0.0       0.5       1.0       1.5       2.0       2.5       3.0
      new     #############################################################
              +---------+---------+---------+---------+---------+---------+
             0.0       0.5       1.0       1.5       2.0       2.5       3.0

    Mean: rescaled (the ends of the axis move)
      data    5.37 to 5.37, linear, 400 px, whole
      old                                      #
              +-----------+-----------+-----------+-----------+-----------+
             4.0         4.5         5.0         5.5         6.0         6.5
      new                           #
              +-----------------------------------------------------------+
              5                                                           6

    3 of 4 charts would look different: 2 rescaled, 1 respaced

    """

  expect run_tool("", input) == CommandResult { stdout }
}

test "a whole logarithmic axis starts at 1 or above" with scenarios {
  input = """
    name,scale,min,max,whole,include
    Retries,log,1,3,yes,
    One,log,1,1,yes,
    Share,log,0.5,80,yes,
    Floor,log,2,80,yes,0.1

    """

  stdout = """
    Retries: rescaled (the ends of the axis move)
      data    1 to 3, logarithmic, 400 px, whole
      old     ##############################
              +-----------------------------------------------------------+
              1                                                          10
      new     #############################################################
              +-------------------------------------+---------------------+
              1                                     2                     3

    One: same (nothing changes)
      data    1 to 1, logarithmic, 400 px, whole
      old     #
              +-----------------------------------------------------------+
              1                                                          10
      new     #
              +-----------------------------------------------------------+
              1                                                          10

    1 of 2 charts would look different: 1 rescaled; 2 rows couldn't be read

    """

  stderr = """
    ticks: line 4: a logarithmic axis of whole numbers can't reach below 1
    ticks: line 5: a logarithmic axis of whole numbers can't reach below 1

    """

  expect run_tool("", input) == CommandResult { exit_code: 2, stdout, stderr }
}

test "a narrow whole logarithmic chart gets the axis that leaves the least unused" with scenarios {
  input = """
    name,scale,min,max,width,whole
    Mean,log,1000.4,1000.5,400,yes
    Across,log,999.95,1000.05,400,yes
    Retries,log,1.02,1.1,400,yes
    Flat,log,1000.5,1000.5,400,yes

    """

  stdout = """
    Mean: rescaled (the ends of the axis move)
      data    1000.4 to 1000.5, logarithmic, 400 px, whole
      old     #
              +-----------------------------------------------------------+
            1000                                                        10000
      new                             #######
              +-----------------------------------------------------------+
            1000                                                        1001

    Across: rescaled (the ends of the axis move)
      data    999.95 to 1000.05, logarithmic, 400 px, whole
      old                                   #
              +-----------------------------+-----------------------------+
             100                          1000                          10000
      new                                  ####
              +-----------------------------+-----------------------------+
             999                          1000                          1001

    Retries: rescaled (the ends of the axis move)
      data    1.02 to 1.1, logarithmic, 400 px, whole
      old      ##
              +-----------------------------------------------------------+
              1                                                          10
      new       #######
              +-----------------------------------------------------------+
              1                                                           2

    Flat: same (nothing changes)
      data    1000.5 to 1000.5, logarithmic, 400 px, whole
      old     #
              +-----------------------------------------------------------+
            1000                                                        10000
      new     #
              +-----------------------------------------------------------+
            1000                                                        10000

    3 of 4 charts would look different: 3 rescaled

    """

  expect run_tool("", input) == CommandResult { stdout }
}

test "the members of a group share an axis, and stay in the file's order" with scenarios {
  input = """
    name,scale,min,max,width,group,include,whole
    North,linear,10,40,800,Stores,,yes
    Online,linear,0,10,,stores,,
    South,linear,35,97,400,Stores,0   1.2e2,yes

    """

  stdout = """
    North: rescaled (the ends of the axis move)
      data    10 to 40, linear, 800 px, whole, group Stores
      old     #############################################################
              +---------+---------+---------+---------+---------+---------+
             10        15        20        25        30        35        40
      new          ################
              +---------+---------+---------+---------+---------+---------+
              0        20        40        60        80        100       120

    Online: same (nothing changes)
      data    0 to 10, linear, 400 px, group stores
      old     #############################################################
              +-----------+-----------+-----------+-----------+-----------+
              0           2           4           6           8          10
      new     #############################################################
              +-----------+-----------+-----------+-----------+-----------+
              0           2           4           6           8          10

    South: rescaled (the ends of the axis move)
      data    35 to 97, linear, 400 px, whole, including 0 1.2e2, group Stores
      old         ######################################################
              +--------+-------+--------+-------+--------+-------+--------+
             30       40      50       60      70       80      90       100
      new                       ################################
              +---------+---------+---------+---------+---------+---------+
              0        20        40        60        80        100       120

    2 of 3 charts would look different: 2 rescaled

    """

  expect run_tool("", input) == CommandResult { stdout }
}

test "a refused chart isn't a member of its group" with scenarios {
  input = """
    name,scale,min,max,width,group
    Cache,log,20,90,400,Times
    Queue,log,0,1000000,400,Times
    Disk,log,2,9000,400,Times

    """

  stdout = """
    Cache: rescaled (the ends of the axis move)
      data    20 to 90, logarithmic, 400 px, group Times
      old                       ########################################
              +-----------------------------------------------------------+
             10                                                          100
      new                         ##########
              +--------------+--------------+--------------+--------------+
              1             10             100           1000           10000

    Queue: refused (a logarithmic axis can't show zero or a negative value)
      data    0 to 1000000, logarithmic, 400 px, group Times
      old   <<#############################################################
              +-------------------+-------------------+-------------------+
            1000                10000              100000               1e+06
      new     refused

    2 of 3 charts would look different: 1 refused, 1 rescaled

    """

  expect run_tool("--changed", input) == CommandResult { exit_code: 1, stdout }
}

test "only the narrow member is crowded" with scenarios {
  input = """
    name,scale,min,max,width,group
    Wide,linear,1000,2000,400,Pair
    Thumbnail,linear,1000,2000,20,Pair

    """

  stdout = """
    Wide: respaced (the ticks between the ends move)
    Thumbnail: rescaled (the ends of the axis move; the new labels are crowded)
    2 of 2 charts would look different: 1 rescaled, 1 respaced

    """

  expect run_tool("--brief", input) == CommandResult { stdout }
}

test "a group of flat charts at different values gets the shortest whole axis too" with scenarios {
  input = """
    name,scale,min,max,width,whole,group
    6" main,log,25000.4,25000.4,400.0,yes,Flow\u{a0}
    8" main,log,25000.5,25000.5,,yes,Flow

    """

  stdout = """
    6" main: rescaled (the ends of the axis move)
      data    25000.4 to 25000.4, logarithmic, 400 px, whole, group Flow
      old                             #
              +-----------------------------------------------------------+
            10000                                                      100000
      new                             #
              +-----------------------------------------------------------+
            25000                                                       25001

    8" main: rescaled (the ends of the axis move)
      data    25000.5 to 25000.5, logarithmic, 400 px, whole, group Flow
      old                             #
              +-----------------------------------------------------------+
            10000                                                      100000
      new                                   #
              +-----------------------------------------------------------+
            25000                                                       25001

    2 of 2 charts would look different: 2 rescaled

    """

  expect run_tool("--short", input) == CommandResult { stdout }
}

test "each member of a mixed group is a bad row" with scenarios {
  input = """
    name,scale,min,max,whole,include,group
    A,linear,0,10,,,Mixed
    B,log,1,100,,,Mixed
    C,linear,0,10,yes,,Counts
    D,linear,0,10,,,Counts
    E,linear,0,10,no,,Sound
    F,linear,0,5000,maybe,,Sound
    G,linear,0,5000,,0 ten,Sound
    H,log,0,100,,0,Sound
    I,linear,0,3,,,Sound

    """

  stdout = """
    E: same (nothing changes)
    I: rescaled (the ends of the axis move)
    1 of 2 charts would look different: 1 rescaled; 7 rows couldn't be read

    """

  stderr = """
    ticks: line 2: group Mixed: its charts differ in scale or in being whole
    ticks: line 3: group Mixed: its charts differ in scale or in being whole
    ticks: line 4: group Counts: its charts differ in scale or in being whole
    ticks: line 5: group Counts: its charts differ in scale or in being whole
    ticks: line 7: whole has to be yes or no
    ticks: line 8: include has to be decimal numbers within the range of a double, with spaces between
    ticks: line 9: a logarithmic axis can't include zero or a negative value

    """

  expect run_tool("--brief", input) == CommandResult { exit_code: 2, stdout, stderr }
}

test "a group's name is shown as a chart's is, in messages too" with scenarios {
  long = "é ".repeat(600)
  (name, shown) = ("\"{long}\"\"\\\n\t\u{1b}[1m\"", "{long}\"\\\u{fffd}\u{fffd}\u{fffd}[1m")
  input = "name,scale,min,max,group\n{name},linear,1,2,{name}\n"
  lines = run_tool("", input).stdout.lines()
  expect lines[0].starts_with("{shown}: ") and lines[1].ends_with("px, group {shown}")

  message = "group {shown}: its charts differ in scale or in being whole"
  expect run_tool("", "{input}b,log,1,2,{name}\n").stderr
    == "ticks: line 2: {message}\nticks: line 5: {message}\n"
}
