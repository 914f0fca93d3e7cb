// These tests run the real main, and the real C code, on a simulated machine.
import server/scenarios { CommandResult, run_command, start_command }

const header = "name,scale,min,max,width\n"

// Runs a scene on a machine that has one saved chart, in in.csv.
fn with_saved_chart(scene: fn()) {
  scenarios.run(main, autostart: false, files: [("in.csv", "{header}cpu,linear,0,97,400\n")], scene)
}

// Runs the command once, on a machine of its own.
pub fn run_tool(arguments: Str, input: [u8] = []) -> CommandResult {
  var result = CommandResult {}
  scenarios.run(main, autostart: false, () => { result = run_command(arguments, input) })
  result
}

test "charts come from a file or standard input" with scenarios {
  with_saved_chart(() => {
    from_file = run_command("--brief in.csv")
    expect from_file == CommandResult {
      stdout: "cpu: same (nothing changes)\n0 of 1 chart would look different\n",
    }

    expect run_command("--brief", input: "{header}cpu,linear,0,97,400\n") == from_file
    expect run_command("--brief -", input: "{header}cpu,linear,0,97,400\n") == from_file
  })
}

test "--changed leaves out the charts that stay the same, but counts them" with scenarios {
  input = "{header}cpu,linear,0,97,400\nload,linear,1,1.5,400\n"
  expect run_tool("--changed", input).stdout == """
    load: fixed (data runs off the top)
      data    1 to 1.5, linear, 400 px
      old     #############################################################>>
              +--------------+--------------+--------------+--------------+
             1.0            1.1            1.2            1.3            1.4
      new     #############################################################
              +-----------+-----------+-----------+-----------+-----------+
             1.0         1.1         1.2         1.3         1.4         1.5

    1 of 2 charts would look different: 1 fixed

    """
}

test "a refused axis exits with 1" with scenarios {
  expect run_tool("--brief", "{header}queue,log,0,10,\n") == CommandResult {
    exit_code: 1,
    stdout: "queue: refused (a logarithmic axis can't show zero or a negative value)\n"
      + "1 of 1 chart would look different: 1 refused\n",
  }
}

test "a bad row exits with 2, after the others are reported" with scenarios {
  result = run_tool("", "{header}a,log,2,1,\nqueue,log,0,10,\n")
  expect result.exit_code == 2 and result.stderr == "ticks: line 2: min is above max\n"
  expect result.stdout.starts_with("queue: refused")
  expect result.stdout.ends_with("1 refused; 1 row couldn't be read\n")
}

test "input that can't be read exits with 2" with scenarios {
  expect run_tool("x")
    == CommandResult { exit_code: 2, stderr: "ticks: \"x\": no such file or folder\n" }
  expect run_tool("", [0xff])
    == CommandResult { exit_code: 2, stderr: "ticks: the input isn't UTF-8\n" }
  expect run_tool("", "name,min,max\n")
    == CommandResult { exit_code: 2, stderr: "ticks: there's no scale column\n" }
  expect run_tool("", "{header}\"a")
    == CommandResult { exit_code: 2, stderr: "ticks: line 2: a quote isn't closed\n" }
}

test "a reader that goes away ends the tool with 141" with scenarios {
  with_saved_chart(() => {
    process = start_command("in.csv")
    process.close_output()
    expect process.wait_for_exit(1m) == 141
  })
}

test "an axis reaches the included values, and the bars show only the data" with scenarios {
  input = """
    name,scale,min,max,include
    Bars,linear,35,97,0
    Losses,linear,-80,-45,0
    Latency,log,20,90,1000 1

    """

  stdout = """
    Bars: rescaled (the ends of the axis move)
      data    35 to 97, linear, 400 px, including 0
      old         ######################################################
              +--------+-------+--------+-------+--------+-------+--------+
             30       40      50       60      70       80      90       100
      new                          ######################################
              +-----------+-----------+-----------+-----------+-----------+
              0          20          40          60          80          100

    Losses: rescaled (the ends of the axis move)
      data    -80 to -45, linear, 400 px, including 0
      old     ######################################################
              +--------------+--------------+--------------+--------------+
             -80            -70            -60            -50            -40
      new     ###########################
              +--------------+--------------+--------------+--------------+
             -80            -60            -40            -20             0

    Latency: rescaled (the ends of the axis move)
      data    20 to 90, logarithmic, 400 px, including 1000 1
      old                       ########################################
              +-----------------------------------------------------------+
             10                                                          100
      new                               ##############
              +-------------------+-------------------+-------------------+
              1                  10                  100                1000

    3 of 3 charts would look different: 3 rescaled

    """

  expect run_tool("", input) == CommandResult { stdout }
}

test "a whole chart has whole ticks" with scenarios {
  input = """
    name,scale,min,max,Whole
    Years,linear,2015,2025,yes
    Outages,linear,0,3, YES 
    Rate,linear,0,3,no
    Mean,linear,5.37,5.37,yes

    """

  stdout = """
    Years: rescaled (the ends of the axis move)
      data    2015 to 2025, linear, 400 px, whole
      old          ###################################################
              +---------+---------+---------+---------+---------+---------+
            2014      2016      2018      2020      2022      2024      2026
      new     #############################################################
              +-----+-----+-----+-----+-----+-----+-----+-----+-----+-----+
            2015  2016  2017  2018  2019  2020  2021  2022  2023  2024  2025

    Outages: respaced (the ticks between the ends move)
      data    0 to 3, linear, 400 px, whole
      old     #############################################################
              +---------+---------+---------+---------+---------+---------+
             0.0       0.5       1.0       1.5       2.0       2.5       3.0
      new     #############################################################
              +-------------------+-------------------+-------------------+
              0                   1                   2                   3

    Rate: same (nothing changes)
      data    0 to 3, linear, 400 px
      old     #############################################################
              +---------+---------+---------+---------+---------+---------+
             0.0       0.5       1.0       1.5       2.0       2.5       3.0
      new     #############################################################
              +---------+---------+---------+---------+---------+---------+
             0.0       0.5       1.0       1.5       2.0       2.5       3.0

    Mean: rescaled (the ends of the axis move)
      data    5.37 to 5.37, linear, 400 px, whole
      old                                      #
              +-----------+-----------+-----------+-----------+-----------+
             4.0         4.5         5.0         5.5         6.0         6.5
      new                           #
              +-----------------------------------------------------------+
              5                                                           6

    3 of 4 charts would look different: 2 rescaled, 1 respaced

    """

  expect run_tool("", input) == CommandResult { stdout }
}

test "a whole logarithmic axis starts at 1 or above" with scenarios {
  input = """
    name,scale,min,max,whole,include
    Retries,log,1,3,yes,
    One,log,1,1,yes,
    Share,log,0.5,80,yes,
    Floor,log,2,80,yes,0.1

    """

  stdout = """
    Retries: rescaled (the ends of the axis move)
      data    1 to 3, logarithmic, 400 px, whole
      old     ##############################
              +-----------------------------------------------------------+
              1                                                          10
      new     #############################################################
              +-------------------------------------+---------------------+
              1                                     2                     3

    One: same (nothing changes)
      data    1 to 1, logarithmic, 400 px, whole
      old     #
              +-----------------------------------------------------------+
              1                                                          10
      new     #
              +-----------------------------------------------------------+
              1                                                          10

    1 of 2 charts would look different: 1 rescaled; 2 rows couldn't be read

    """

  stderr = """
    ticks: line 4: a logarithmic axis of whole numbers can't reach below 1
    ticks: line 5: a logarithmic axis of whole numbers can't reach below 1

    """

  expect run_tool("", input) == CommandResult { exit_code: 2, stdout, stderr }
}

test "the members of a group share an axis, and stay in the file's order" with scenarios {
  input = """
    name,scale,min,max,width,group,include,whole
    North,linear,10,40,800,Stores,,yes
    Online,linear,0,10,,stores,,
    South,linear,35,97,400,Stores,0   1.2e2,yes

    """

  stdout = """
    North: rescaled (the ends of the axis move)
      data    10 to 40, linear, 800 px, whole, group Stores
      old     #############################################################
              +---------+---------+---------+---------+---------+---------+
             10        15        20        25        30        35        40
      new          ################
              +---------+---------+---------+---------+---------+---------+
              0        20        40        60        80        100       120

    Online: same (nothing changes)
      data    0 to 10, linear, 400 px, group stores
      old     #############################################################
              +-----------+-----------+-----------+-----------+-----------+
              0           2           4           6           8          10
      new     #############################################################
              +-----------+-----------+-----------+-----------+-----------+
              0           2           4           6           8          10

    South: rescaled (the ends of the axis move)
      data    35 to 97, linear, 400 px, whole, including 0 1.2e2, group Stores
      old         ######################################################
              +--------+-------+--------+-------+--------+-------+--------+
             30       40      50       60      70       80      90       100
      new                       ################################
              +---------+---------+---------+---------+---------+---------+
              0        20        40        60        80        100       120

    2 of 3 charts would look different: 2 rescaled

    """

  expect run_tool("", input) == CommandResult { stdout }
}

test "a refused chart isn't a member of its group" with scenarios {
  input = """
    name,scale,min,max,width,group
    Cache,log,20,90,400,Times
    Queue,log,0,1000000,400,Times
    Disk,log,2,9000,400,Times

    """

  stdout = """
    Cache: rescaled (the ends of the axis move)
      data    20 to 90, logarithmic, 400 px, group Times
      old                       ########################################
              +-----------------------------------------------------------+
             10                                                          100
      new                         ##########
              +--------------+--------------+--------------+--------------+
              1             10             100           1000           10000

    Queue: refused (a logarithmic axis can't show zero or a negative value)
      data    0 to 1000000, logarithmic, 400 px, group Times
      old   <<#############################################################
              +-------------------+-------------------+-------------------+
            1000                10000              100000               1e+06
      new     refused

    2 of 3 charts would look different: 1 refused, 1 rescaled

    """

  expect run_tool("--changed", input) == CommandResult { exit_code: 1, stdout }
}

test "only the narrow member is crowded" with scenarios {
  input = """
    name,scale,min,max,width,group
    Wide,linear,1000,2000,400,Pair
    Thumbnail,linear,1000,2000,20,Pair

    """

  stdout = """
    Wide: respaced (the ticks between the ends move)
    Thumbnail: rescaled (the ends of the axis move; the new labels are crowded)
    2 of 2 charts would look different: 1 rescaled, 1 respaced

    """

  expect run_tool("--brief", input) == CommandResult { stdout }
}

test "each member of a mixed group is a bad row" with scenarios {
  input = """
    name,scale,min,max,whole,include,group
    A,linear,0,10,,,Mixed
    B,log,1,100,,,Mixed
    C,linear,0,10,yes,,Counts
    D,linear,0,10,,,Counts
    E,linear,0,10,no,,Sound
    F,linear,0,5000,maybe,,Sound
    G,linear,0,5000,,0 ten,Sound
    H,log,0,100,,0,Sound
    I,linear,0,3,,,Sound

    """

  stdout = """
    E: same (nothing changes)
    I: rescaled (the ends of the axis move)
    1 of 2 charts would look different: 1 rescaled; 7 rows couldn't be read

    """

  stderr = """
    ticks: line 2: group Mixed: its charts differ in scale or in being whole
    ticks: line 3: group Mixed: its charts differ in scale or in being whole
    ticks: line 4: group Counts: its charts differ in scale or in being whole
    ticks: line 5: group Counts: its charts differ in scale or in being whole
    ticks: line 7: whole has to be yes or no
    ticks: line 8: include has to be decimal numbers within the range of a double, with spaces between
    ticks: line 9: a logarithmic axis can't include zero or a negative value

    """

  expect run_tool("--brief", input) == CommandResult { exit_code: 2, stdout, stderr }
}

test "whole, include and group can each only be there once" with scenarios {
  twice = each("group,Group", "whole, WHOLE", "include,include")
  expect run_tool("", "name,scale,min,max,{twice}\nA,linear,0,10,x,y\n")
    == CommandResult { exit_code: 2, stderr: "ticks: line 1: two columns have the same name\n" }
}

test "a group's name is shown as a chart's is, in messages too" with scenarios {
  long = "é ".repeat(600)
  (name, shown) = ("\"{long}\"\"\\\n\t\u{1b}[1m\"", "{long}\"\\\u{fffd}\u{fffd}\u{fffd}[1m")
  input = "name,scale,min,max,group\n{name},linear,1,2,{name}\n"
  lines = run_tool("", input).stdout.lines()
  expect lines[0].starts_with("{shown}: ") and lines[1].ends_with("px, group {shown}")

  message = "group {shown}: its charts differ in scale or in being whole"
  expect run_tool("", "{input}b,log,1,2,{name}\n").stderr
    == "ticks: line 2: {message}\nticks: line 5: {message}\n"
}

test "--short writes thousands, millions and billions with a letter" with scenarios {
  input = """
    name,scale,min,max
    Revenue,linear,0,48000000
    Sales,linear,0,125000000
    Budget,linear,0,2300000000
    Profit,linear,-1400000,900000

    """

  stdout = """
    Revenue: relabeled (the same ticks are written differently)
      data    0 to 48000000, linear, 400 px
      old     ###########################################################
              +-----------+-----------+-----------+-----------+-----------+
              0         1e+07       2e+07       3e+07       4e+07       5e+07
      new     ###########################################################
              +-----------+-----------+-----------+-----------+-----------+
              0          10M         20M         30M         40M         50M

    Sales: rescaled (the ends of the axis move)
      data    0 to 125000000, linear, 400 px
      old     #######################################################
              +--------+-------+--------+-------+--------+-------+--------+
              0      2e+07   4e+07    6e+07   8e+07    1e+08  1.2e+08  1.4e+08
      new     #############################################################
              +-----------+-----------+-----------+-----------+-----------+
              0          25M         50M         75M        100M        125M

    Budget: relabeled (the same ticks are written differently)
      data    0 to 2.3e9, linear, 400 px
      old     ########################################################
              +-----------+-----------+-----------+-----------+-----------+
              0         5e+08       1e+09      1.5e+09      2e+09      2.5e+09
      new     ########################################################
              +-----------+-----------+-----------+-----------+-----------+
              0         500M         1B         1.5B         2B         2.5B

    Profit: relabeled (the same ticks are written differently)
      data    -1400000 to 900000, linear, 400 px
      old       #########################################################
              +-----------+-----------+-----------+-----------+-----------+
          -1.5e+06     -1e+06      -500000        0        500000       1e+06
      new       #########################################################
              +-----------+-----------+-----------+-----------+-----------+
            -1.5M        -1M        -500k         0         500k         1M

    4 of 4 charts would look different: 1 rescaled, 3 relabeled

    """

  expect run_tool("--short", input) == CommandResult { stdout }
}

test "--short needs a tick of 10,000 or more, so years are left alone" with scenarios {
  input = """
    name,scale,min,max,whole
    Orders,linear,0,8000,
    Visits,linear,0,9500,
    Losses,linear,-38000,-4000,
    Years,linear,2015,2025,yes

    """

  stdout = """
    Orders: same (nothing changes)
      data    0 to 8000, linear, 400 px
      old     #############################################################
              +--------------+--------------+--------------+--------------+
              0            2000           4000           6000           8000
      new     #############################################################
              +--------------+--------------+--------------+--------------+
              0            2000           4000           6000           8000

    Visits: relabeled (the same ticks are written differently)
      data    0 to 9500, linear, 400 px
      old     ##########################################################
              +-----------+-----------+-----------+-----------+-----------+
              0         2000        4000        6000        8000        10000
      new     ##########################################################
              +-----------+-----------+-----------+-----------+-----------+
              0          2k          4k          6k          8k          10k

    Losses: respaced (the ticks between the ends move)
      data    -38000 to -4000, linear, 400 px
      old        ####################################################
              +-------+------+-------+------+-------+------+-------+------+
           -40000  -35000 -30000  -25000 -20000  -15000 -10000   -5000    0
      new        ####################################################
              +--------------+--------------+--------------+--------------+
            -40k           -30k           -20k           -10k             0

    Years: rescaled (the ends of the axis move)
      data    2015 to 2025, linear, 400 px, whole
      old          ###################################################
              +---------+---------+---------+---------+---------+---------+
            2014      2016      2018      2020      2022      2024      2026
      new     #############################################################
              +-----+-----+-----+-----+-----+-----+-----+-----+-----+-----+
            2015  2016  2017  2018  2019  2020  2021  2022  2023  2024  2025

    3 of 4 charts would look different: 1 rescaled, 1 respaced, 1 relabeled

    """

  expect run_tool("--short", input) == CommandResult { stdout }
}

test "--short works on a logarithmic axis that has no tick below 0.001" with scenarios {
  input = """
    name,scale,min,max,width
    Latency,log,0.002,9000,560
    Jitter,log,0.0002,30000,720
    File sizes,log,1,5000000000,800
    Queue,log,0,100000,400

    """

  stdout = """
    Latency: relabeled (the same ticks are written differently)
      data    0.002 to 9000, logarithmic, 560 px
      old        ##########################################################
              +--------+-------+--------+-------+--------+-------+--------+
            0.001    0.01     0.1       1      10       100    1000     10000
      new        ##########################################################
              +--------+-------+--------+-------+--------+-------+--------+
            0.001    0.01     0.1       1      10       100     1k       10k

    Jitter: same (nothing changes)
      data    0.0002 to 30000, logarithmic, 720 px
      old       ########################################################
              +------+-----+------+------+-----+------+------+-----+------+
           0.0001  0.001 0.01    0.1     1    10     100   1000  10000 100000
      new       ########################################################
              +------+-----+------+------+-----+------+------+-----+------+
           0.0001  0.001 0.01    0.1     1    10     100   1000  10000 100000

    File sizes: relabeled (the same ticks are written differently)
      data    1 to 5e9, logarithmic, 800 px
      old     ###########################################################
              +-----+-----+-----+-----+-----+-----+-----+-----+-----+-----+
              1    10    100  1000  10000       1e+06 1e+07 1e+08 1e+09 1e+10
                                         100000
      new     ###########################################################
              +-----+-----+-----+-----+-----+-----+-----+-----+-----+-----+
              1    10    100   1k    10k  100k   1M    10M  100M   1B    10B

    Queue: refused (a logarithmic axis can't show zero or a negative value)
      data    0 to 100000, logarithmic, 400 px
      old   <<#############################################################
              +-------------------+-------------------+-------------------+
             100                1000                10000              100000
      new     refused

    3 of 4 charts would look different: 1 refused, 2 relabeled

    """

  expect run_tool("--short", input) == CommandResult { exit_code: 1, stdout }
}

test "--short goes up to trillions, and stops at 1e15" with scenarios {
  input = """
    name,scale,min,max,width
    Debt,linear,0,2400000000000,400
    Cycles,linear,0,8e14,320
    Operations,linear,0,1e15,400

    """

  stdout = """
    Debt: relabeled (the same ticks are written differently)
      data    0 to 2.4e12, linear, 400 px
      old     ###########################################################
              +-----------+-----------+-----------+-----------+-----------+
              0         5e+11       1e+12      1.5e+12      2e+12      2.5e+12
      new     ###########################################################
              +-----------+-----------+-----------+-----------+-----------+
              0         500B         1T         1.5T         2T         2.5T

    Cycles: relabeled (the same ticks are written differently)
      data    0 to 8e14, linear, 320 px
      old     #############################################################
              +--------------+--------------+--------------+--------------+
              0            2e+14          4e+14          6e+14          8e+14
      new     #############################################################
              +--------------+--------------+--------------+--------------+
              0            200T           400T           600T           800T

    Operations: relabeled (the same ticks are written differently)
      data    0 to 1e15, linear, 400 px
      old     #############################################################
              +-----------+-----------+-----------+-----------+-----------+
              0         2e+14       4e+14       6e+14       8e+14       1e+15
      new     #############################################################
              +-----------+-----------+-----------+-----------+-----------+
              0         2e14        4e14        6e14        8e14        1e15

    3 of 3 charts would look different: 3 relabeled

    """

  expect run_tool("--short", input) == CommandResult { stdout }
}

test "--short weighs each axis, and its crowding, by its short labels" with scenarios {
  input = """
    name,scale,min,max,width
    Tile,linear,0,600000,120
    Badge,linear,100000,200000,40
    Dot,linear,20000,30000,20

    """

  stdout = """
    Tile: rescaled (the ends of the axis move)
      data    0 to 600000, linear, 120 px
      old     #####################################
              +-----------------------------+-----------------------------+
              0                          500000                         1e+06
      new     #############################################################
              +-------------------+-------------------+-------------------+
              0                 200k                400k                600k

    Badge: rescaled (the ends of the axis move)
      data    100000 to 200000, linear, 40 px
      old                 #############
              +-----------------------------------------------------------+
              0                                                        500000
      new     #############################################################
              +-----------------------------------------------------------+
            100k                                                        200k

    Dot: rescaled (the ends of the axis move; the new labels are crowded)
      data    20000 to 30000, linear, 20 px
      old                             #############
              +-----------------------------------------------------------+
              0                                                         50000
      new     #############################################################
              +-----------------------------------------------------------+
             20k                                                         30k

    3 of 3 charts would look different: 3 rescaled

    """

  expect run_tool("--short", input) == CommandResult { stdout }
}

test "--short labels the axis that a group shares" with scenarios {
  input = """
    name,scale,min,max,width,include,group
    North,linear,1000,4000,800,,Stores
    South,linear,3500,9700,400,0 12500,Stores

    """

  stdout = """
    North: rescaled (the ends of the axis move)
      data    1000 to 4000, linear, 800 px, group Stores
      old     #############################################################
              +---------+---------+---------+---------+---------+---------+
            1000      1500      2000      2500      3000      3500      4000
      new          ###############
              +-----------+-----------+-----------+-----------+-----------+
              0         2.5k         5k         7.5k         10k        12.5k

    South: rescaled (the ends of the axis move)
      data    3500 to 9700, linear, 400 px, including 0 12500, group Stores
      old         ######################################################
              +--------+-------+--------+-------+--------+-------+--------+
            3000     4000    5000     6000    7000     8000    9000     10000
      new                      ###############################
              +-----------+-----------+-----------+-----------+-----------+
              0         2.5k         5k         7.5k         10k        12.5k

    2 of 2 charts would look different: 2 rescaled

    """

  expect run_tool("--short", input) == CommandResult { stdout }
}

test "--short works with --changed and --brief" with scenarios {
  input = """
    name,scale,min,max,width
    CPU use,linear,0,97,400
    Visits,linear,0,9500,400
    Load,linear,1,1.5,400
    Badge,linear,100000,200000,40

    """

  stdout = """
    Visits: relabeled (the same ticks are written differently)
    Load: fixed (data runs off the top)
    Badge: rescaled (the ends of the axis move)
    3 of 4 charts would look different: 1 fixed, 1 rescaled, 1 relabeled

    """

  expect run_tool("--changed --short --brief", input) == CommandResult { stdout }
}

test "without --short, big numbers keep their usual labels" with scenarios {
  input = """
    name,scale,min,max
    Revenue,linear,0,48000000
    Visits,linear,0,9500

    """

  stdout = """
    Revenue: relabeled (the same ticks are written differently)
      data    0 to 48000000, linear, 400 px
      old     ###########################################################
              +-----------+-----------+-----------+-----------+-----------+
              0         1e+07       2e+07       3e+07       4e+07       5e+07
      new     ###########################################################
              +-----------+-----------+-----------+-----------+-----------+
              0          1e7         2e7         3e7         4e7         5e7

    Visits: same (nothing changes)
      data    0 to 9500, linear, 400 px
      old     ##########################################################
              +-----------+-----------+-----------+-----------+-----------+
              0         2000        4000        6000        8000        10000
      new     ##########################################################
              +-----------+-----------+-----------+-----------+-----------+
              0         2000        4000        6000        8000        10000

    1 of 2 charts would look different: 1 relabeled

    """

  expect run_tool("", input) == CommandResult { stdout }
}

test "--short doesn't let the input use its letters" with scenarios {
  input = """
    name,scale,min,max,include
    A,linear,25k,30000,
    B,linear,0,1.5M,
    C,linear,0,30000,1B

    """

  result = run_tool("--short", input)
  expect result.stdout == "0 of 0 charts would look different; 3 rows couldn't be read\n"
  expect result == run_tool("", input)
}

test "any white space is dropped from the ends of cells and headings" with scenarios {
  input = """
    name,scale,min,max,whole\u{a0},\u{2009}group
    North,linear,0,40,,Stores
    South\u{a0},\u{a0}linear,0,970\u{202f},\u{a0},Stores\u{a0}
    West,linear,0,300,,"\u{3000}Stores \u{a0}"
    Years,linear,2015,2025,yes\u{a0},\u{a0}

    """

  stdout = """
    North: rescaled (the ends of the axis move)
      data    0 to 40, linear, 400 px, group Stores
      old     #############################################################
              +--------------+--------------+--------------+--------------+
              0             10             20             30             40
      new     ###
              +-----------+-----------+-----------+-----------+-----------+
              0          200         400         600         800        1000

    South: same (nothing changes)
      data    0 to 970, linear, 400 px, group Stores
      old     ###########################################################
              +-----------+-----------+-----------+-----------+-----------+
              0          200         400         600         800        1000
      new     ###########################################################
              +-----------+-----------+-----------+-----------+-----------+
              0          200         400         600         800        1000

    West: rescaled (the ends of the axis move)
      data    0 to 300, linear, 400 px, group Stores
      old     #############################################################
              +---------+---------+---------+---------+---------+---------+
              0        50        100       150       200       250       300
      new     ###################
              +-----------+-----------+-----------+-----------+-----------+
              0          200         400         600         800        1000

    Years: rescaled (the ends of the axis move)
      data    2015 to 2025, linear, 400 px, whole
      old          ###################################################
              +---------+---------+---------+---------+---------+---------+
            2014      2016      2018      2020      2022      2024      2026
      new     #############################################################
              +-----+-----+-----+-----+-----+-----+-----+-----+-----+-----+
            2015  2016  2017  2018  2019  2020  2021  2022  2023  2024  2025

    3 of 4 charts would look different: 3 rescaled

    """

  expect run_tool("", input) == CommandResult { stdout }
}

test "a no-break space between other characters stays" with scenarios {
  input = """
    name,scale,min,max,include,group
    New\u{a0}York,linear,0,40,,East\u{a0}coast
    Boston,linear,0,970,,East coast
    Target,linear,0,40,1\u{a0}000,
    Bars,linear,35,97,\u{a0}0\u{a0},

    """

  stdout = """
    New\u{a0}York: same (nothing changes)
    Boston: same (nothing changes)
    Bars: rescaled (the ends of the axis move)
    1 of 3 charts would look different: 1 rescaled; 1 row couldn't be read

    """

  stderr = "ticks: line 4: include has to be decimal numbers within the range of a double, with spaces between\n"
  expect run_tool("--brief", input) == CommandResult { exit_code: 2, stdout, stderr }
}

test "a quote is an ordinary character in a cell that doesn't begin with one" with scenarios {
  input = """
    name,scale,min,max,group
    12" pipe,linear,0,40,2" bore
    Cards 3"" x 5",linear,0,97,
    Gauge,linear,0,12",
    "Hose, 6""\",linear,0,970, "2"" bore"

    """

  stdout = """
    12" pipe: rescaled (the ends of the axis move)
      data    0 to 40, linear, 400 px, group 2" bore
      old     #############################################################
              +--------------+--------------+--------------+--------------+
              0             10             20             30             40
      new     ###
              +-----------+-----------+-----------+-----------+-----------+
              0          200         400         600         800        1000

    Cards 3"" x 5": same (nothing changes)
      data    0 to 97, linear, 400 px
      old     ###########################################################
              +-----------+-----------+-----------+-----------+-----------+
              0          20          40          60          80          100
      new     ###########################################################
              +-----------+-----------+-----------+-----------+-----------+
              0          20          40          60          80          100

    Hose, 6": same (nothing changes)
      data    0 to 970, linear, 400 px, group 2" bore
      old     ###########################################################
              +-----------+-----------+-----------+-----------+-----------+
              0          200         400         600         800        1000
      new     ###########################################################
              +-----------+-----------+-----------+-----------+-----------+
              0          200         400         600         800        1000

    1 of 3 charts would look different: 1 rescaled; 1 row couldn't be read

    """

  stderr = "ticks: line 4: max has to be a decimal number that's within the range of a double\n"
  expect run_tool("", input) == CommandResult { exit_code: 2, stdout, stderr }
}

test "text after a closing quote still stops the run" with scenarios {
  input = """
    name,scale,min,max
    12" pipe,linear,0,40
    "Chef" knife,linear,0,97

    """

  stderr = "ticks: line 3: there's text after a cell's closing quote\n"
  expect run_tool("", input) == CommandResult { exit_code: 2, stderr }
}

test "a width is read as min is, and has to be exactly whole" with scenarios {
  input = """
    name,scale,min,max,width
    A,linear,0,97,400.0
    B,linear,0,97,1.6e2
    C,linear,0,97,400.5
    D,linear,0,97,400.00000000000000000001
    E,linear,0,97,0.0
    F,linear,0,97,2147483648.0
    G,linear,0,97,1e999999999
    H,linear,0,97,8000e-1

    """

  stdout = """
    A: same (nothing changes)
      data    0 to 97, linear, 400 px
      old     ###########################################################
              +-----------+-----------+-----------+-----------+-----------+
              0          20          40          60          80          100
      new     ###########################################################
              +-----------+-----------+-----------+-----------+-----------+
              0          20          40          60          80          100

    B: same (nothing changes)
      data    0 to 97, linear, 160 px
      old     ###########################################################
              +-----------------------------+-----------------------------+
              0                            50                            100
      new     ###########################################################
              +-----------------------------+-----------------------------+
              0                            50                            100

    H: same (nothing changes)
      data    0 to 97, linear, 800 px
      old     ###########################################################
              +-----+-----+-----+-----+-----+-----+-----+-----+-----+-----+
              0    10    20    30    40    50    60    70    80    90    100
      new     ###########################################################
              +-----+-----+-----+-----+-----+-----+-----+-----+-----+-----+
              0    10    20    30    40    50    60    70    80    90    100

    0 of 3 charts would look different; 5 rows couldn't be read

    """

  stderr = """
    ticks: line 4: the width has to be a whole number of pixels, from 1 to 2147483647
    ticks: line 5: the width has to be a whole number of pixels, from 1 to 2147483647
    ticks: line 6: the width has to be a whole number of pixels, from 1 to 2147483647
    ticks: line 7: the width has to be a whole number of pixels, from 1 to 2147483647
    ticks: line 8: the width has to be a whole number of pixels, from 1 to 2147483647

    """

  expect run_tool("", input) == CommandResult { exit_code: 2, stdout, stderr }
}

test "--short keeps the usual labels if more than three digits would make them longer"
    with scenarios {
  input = """
    name,scale,min,max,width
    Flat,linear,25001,25001,80
    Odometer,linear,2000000,2000005,400
    Index,linear,10000,11250,400
    Price,linear,100000,112500,400
    Users,linear,1000000,1010000,400
    Small,linear,8750,10000,400

    """

  stdout = """
    Flat: same (nothing changes)
      data    25001 to 25001, linear, 80 px
      old                                   #
              +-----------------------------+-----------------------------+
            25000                         25001                         25002
      new                                   #
              +-----------------------------+-----------------------------+
            25000                         25001                         25002

    Odometer: fixed (repeated labels, label doesn't match its tick)
      data    2000000 to 2000005, linear, 400 px
      old     #############################################################
              +-----------+-----------+-----------+-----------+-----------+
            2e+06       2e+06       2e+06       2e+06       2e+06       2e+06
      new     #############################################################
              +-----------+-----------+-----------+-----------+-----------+
           2000000     2000001     2000002     2000003     2000004     2000005

    Index: rescaled (the ends of the axis move)
      data    10000 to 11250, linear, 400 px
      old     #######################################################
              +--------+-------+--------+-------+--------+-------+--------+
            10000    10200   10400    10600   10800    11000   11200    11400
      new     #############################################################
              +-----------+-----------+-----------+-----------+-----------+
            10000       10250       10500       10750       11000       11250

    Price: rescaled (the ends of the axis move)
      data    100000 to 112500, linear, 400 px
      old     #######################################################
              +--------+-------+--------+-------+--------+-------+--------+
           100000   102000  104000   106000  108000   110000  112000   114000
      new     #############################################################
              +-----------+-----------+-----------+-----------+-----------+
            100k       102.5k       105k       107.5k       110k       112.5k

    Users: relabeled (the same ticks are written differently)
      data    1000000 to 1010000, linear, 400 px
      old     #############################################################
              +-----------+-----------+-----------+-----------+-----------+
            1e+06     1.002e+06   1.004e+06   1.006e+06   1.008e+06   1.01e+06
      new     #############################################################
              +-----------+-----------+-----------+-----------+-----------+
             1M        1.002M      1.004M      1.006M      1.008M       1.01M

    Small: rescaled (the ends of the axis move)
      data    8750 to 10000, linear, 400 px
      old           #######################################################
              +--------+-------+--------+-------+--------+-------+--------+
            8600     8800    9000     9200    9400     9600    9800     10000
      new     #############################################################
              +-----------+-----------+-----------+-----------+-----------+
            8.75k        9k         9.25k       9.5k        9.75k        10k

    5 of 6 charts would look different: 1 fixed, 3 rescaled, 1 relabeled

    """

  expect run_tool("--short", input) == CommandResult { stdout }
}

test "a narrow whole logarithmic chart gets the axis that leaves the least unused" with scenarios {
  input = """
    name,scale,min,max,width,whole
    Mean,log,1000.4,1000.5,400,yes
    Across,log,999.95,1000.05,400,yes
    Retries,log,1.02,1.1,400,yes
    Flat,log,1000.5,1000.5,400,yes

    """

  stdout = """
    Mean: rescaled (the ends of the axis move)
      data    1000.4 to 1000.5, logarithmic, 400 px, whole
      old     #
              +-----------------------------------------------------------+
            1000                                                        10000
      new                             #######
              +-----------------------------------------------------------+
            1000                                                        1001

    Across: rescaled (the ends of the axis move)
      data    999.95 to 1000.05, logarithmic, 400 px, whole
      old                                   #
              +-----------------------------+-----------------------------+
             100                          1000                          10000
      new                                  ####
              +-----------------------------+-----------------------------+
             999                          1000                          1001

    Retries: rescaled (the ends of the axis move)
      data    1.02 to 1.1, logarithmic, 400 px, whole
      old      ##
              +-----------------------------------------------------------+
              1                                                          10
      new       #######
              +-----------------------------------------------------------+
              1                                                           2

    Flat: same (nothing changes)
      data    1000.5 to 1000.5, logarithmic, 400 px, whole
      old     #
              +-----------------------------------------------------------+
            1000                                                        10000
      new     #
              +-----------------------------------------------------------+
            1000                                                        10000

    3 of 4 charts would look different: 3 rescaled

    """

  expect run_tool("", input) == CommandResult { stdout }
}

test "a group of flat charts at different values gets the shortest whole axis too" with scenarios {
  input = """
    name,scale,min,max,width,whole,group
    6" main,log,25000.4,25000.4,400.0,yes,Flow\u{a0}
    8" main,log,25000.5,25000.5,,yes,Flow

    """

  stdout = """
    6" main: rescaled (the ends of the axis move)
      data    25000.4 to 25000.4, logarithmic, 400 px, whole, group Flow
      old                             #
              +-----------------------------------------------------------+
            10000                                                      100000
      new                             #
              +-----------------------------------------------------------+
            25000                                                       25001

    8" main: rescaled (the ends of the axis move)
      data    25000.5 to 25000.5, logarithmic, 400 px, whole, group Flow
      old                             #
              +-----------------------------------------------------------+
            10000                                                      100000
      new                                   #
              +-----------------------------------------------------------+
            25000                                                       25001

    2 of 2 charts would look different: 2 rescaled

    """

  expect run_tool("--short", input) == CommandResult { stdout }
}
