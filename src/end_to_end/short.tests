// What the command prints with --short.
import server/scenarios { CommandResult }
import ../main { run_tool }

test "--short writes thousands, millions and billions with a letter" with scenarios {
  input = """
    name,scale,min,max
    Revenue,linear,0,48000000
    Sales,linear,0,125000000
    Budget,linear,0,2300000000
    Profit,linear,-1400000,900000

    """

  stdout = """
    Revenue: relabeled (the same ticks are written differently)
      data    0 to 48000000, linear, 400 px
      old     ###########################################################
              +-----------+-----------+-----------+-----------+-----------+
              0         1e+07       2e+07       3e+07       4e+07       5e+07
      new     ###########################################################
              +-----------+-----------+-----------+-----------+-----------+
              0          10M         20M         30M         40M         50M

    Sales: rescaled (the ends of the axis move)
      data    0 to 125000000, linear, 400 px
      old     #######################################################
              +--------+-------+--------+-------+--------+-------+--------+
              0      2e+07   4e+07    6e+07   8e+07    1e+08  1.2e+08  1.4e+08
      new     #############################################################
              +-----------+-----------+-----------+-----------+-----------+
              0          25M         50M         75M        100M        125M

    Budget: relabeled (the same ticks are written differently)
      data    0 to 2.3e9, linear, 400 px
      old     ########################################################
              +-----------+-----------+-----------+-----------+-----------+
              0         5e+08       1e+09      1.5e+09      2e+09      2.5e+09
      new     ########################################################
              +-----------+-----------+-----------+-----------+-----------+
              0         500M         1B         1.5B         2B         2.5B

    Profit: relabeled (the same ticks are written differently)
      data    -1400000 to 900000, linear, 400 px
      old       #########################################################
              +-----------+-----------+-----------+-----------+-----------+
          -1.5e+06     -1e+06      -500000        0        500000       1e+06
      new       #########################################################
              +-----------+-----------+-----------+-----------+-----------+
            -1.5M        -1M        -500k         0         500k         1M

    4 of 4 charts would look different: 1 rescaled, 3 relabeled

    """

  expect run_tool("--short", input) == CommandResult { stdout }
}

test "without --short, big numbers keep their usual labels" with scenarios {
  input = """
    name,scale,min,max
    Revenue,linear,0,48000000
    Visits,linear,0,9500

    """

  stdout = """
    Revenue: relabeled (the same ticks are written differently)
      data    0 to 48000000, linear, 400 px
      old     ###########################################################
              +-----------+-----------+-----------+-----------+-----------+
              0         1e+07       2e+07       3e+07       4e+07       5e+07
      new     ###########################################################
              +-----------+-----------+-----------+-----------+-----------+
              0          1e7         2e7         3e7         4e7         5e7

    Visits: same (nothing changes)
      data    0 to 9500, linear, 400 px
      old     ##########################################################
              +-----------+-----------+-----------+-----------+-----------+
              0         2000        4000        6000        8000        10000
      new     ##########################################################
              +-----------+-----------+-----------+-----------+-----------+
              0         2000        4000        6000        8000        10000

    1 of 2 charts would look different: 1 relabeled

    """

  expect run_tool("", input) == CommandResult { stdout }
}

test "--short needs a tick of 10,000 or more, so years are left alone" with scenarios {
  input = """
    name,scale,min,max,whole
    Orders,linear,0,8000,
    Visits,linear,0,9500,
    Losses,linear,-38000,-4000,
    Years,linear,2015,2025,yes

    """

  stdout = """
    Orders: same (nothing changes)
      data    0 to 8000, linear, 400 px
      old     #############################################################
              +--------------+--------------+--------------+--------------+
              0            2000           4000           6000           8000
      new     #############################################################
              +--------------+--------------+--------------+--------------+
              0            2000           4000           6000           8000

    Visits: relabeled (the same ticks are written differently)
      data    0 to 9500, linear, 400 px
      old     ##########################################################
              +-----------+-----------+-----------+-----------+-----------+
              0         2000        4000        6000        8000        10000
      new     ##########################################################
              +-----------+-----------+-----------+-----------+-----------+
              0          2k          4k          6k          8k          10k

    Losses: respaced (the ticks between the ends move)
      data    -38000 to -4000, linear, 400 px
      old        ####################################################
              +-------+------+-------+------+-------+------+-------+------+
           -40000  -35000 -30000  -25000 -20000  -15000 -10000   -5000    0
      new        ####################################################
              +--------------+--------------+--------------+--------------+
            -40k           -30k           -20k           -10k             0

    Years: rescaled (the ends of the axis move)
      data    2015 to 2025, linear, 400 px, whole
      old          ###################################################
              +---------+---------+---------+---------+---------+---------+
            2014      2016      2018      2020      2022      2024      2026
      new     #############################################################
              +-----+-----+-----+-----+-----+-----+-----+-----+-----+-----+
            2015  2016  2017  2018  2019  2020  2021  2022  2023  2024  2025

    3 of 4 charts would look different: 1 rescaled, 1 respaced, 1 relabeled

    """

  expect run_tool("--short", input) == CommandResult { stdout }
}

test "--short works on a logarithmic axis that has no tick below 0.001" with scenarios {
  input = """
    name,scale,min,max,width
    Latency,log,0.002,9000,560
    Jitter,log,0.0002,30000,720
    File sizes,log,1,5000000000,800
    Queue,log,0,100000,400

    """

  stdout = """
    Latency: relabeled (the same ticks are written differently)
      data    0.002 to 9000, logarithmic, 560 px
      old        ##########################################################
              +--------+-------+--------+-------+--------+-------+--------+
            0.001    0.01     0.1       1      10       100    1000     10000
      new        ##########################################################
              +--------+-------+--------+-------+--------+-------+--------+
            0.001    0.01     0.1       1      10       100     1k       10k

    Jitter: same (nothing changes)
      data    0.0002 to 30000, logarithmic, 720 px
      old       ########################################################
              +------+-----+------+------+-----+------+------+-----+------+
           0.0001  0.001 0.01    0.1     1    10     100   1000  10000 100000
      new       ########################################################
              +------+-----+------+------+-----+------+------+-----+------+
           0.0001  0.001 0.01    0.1     1    10     100   1000  10000 100000

    File sizes: relabeled (the same ticks are written differently)
      data    1 to 5e9, logarithmic, 800 px
      old     ###########################################################
              +-----+-----+-----+-----+-----+-----+-----+-----+-----+-----+
              1    10    100  1000  10000       1e+06 1e+07 1e+08 1e+09 1e+10
                                         100000
      new     ###########################################################
              +-----+-----+-----+-----+-----+-----+-----+-----+-----+-----+
              1    10    100   1k    10k  100k   1M    10M  100M   1B    10B

    Queue: refused (a logarithmic axis can't show zero or a negative value)
      data    0 to 100000, logarithmic, 400 px
      old   <<#############################################################
              +-------------------+-------------------+-------------------+
             100                1000                10000              100000
      new     refused

    3 of 4 charts would look different: 1 refused, 2 relabeled

    """

  expect run_tool("--short", input) == CommandResult { exit_code: 1, stdout }
}

test "--short goes up to trillions, and stops at 1e15" with scenarios {
  input = """
    name,scale,min,max,width
    Debt,linear,0,2400000000000,400
    Cycles,linear,0,8e14,320
    Operations,linear,0,1e15,400

    """

  stdout = """
    Debt: relabeled (the same ticks are written differently)
      data    0 to 2.4e12, linear, 400 px
      old     ###########################################################
              +-----------+-----------+-----------+-----------+-----------+
              0         5e+11       1e+12      1.5e+12      2e+12      2.5e+12
      new     ###########################################################
              +-----------+-----------+-----------+-----------+-----------+
              0         500B         1T         1.5T         2T         2.5T

    Cycles: relabeled (the same ticks are written differently)
      data    0 to 8e14, linear, 320 px
      old     #############################################################
              +--------------+--------------+--------------+--------------+
              0            2e+14          4e+14          6e+14          8e+14
      new     #############################################################
              +--------------+--------------+--------------+--------------+
              0            200T           400T           600T           800T

    Operations: relabeled (the same ticks are written differently)
      data    0 to 1e15, linear, 400 px
      old     #############################################################
              +-----------+-----------+-----------+-----------+-----------+
              0         2e+14       4e+14       6e+14       8e+14       1e+15
      new     #############################################################
              +-----------+-----------+-----------+-----------+-----------+
              0         2e14        4e14        6e14        8e14        1e15

    3 of 3 charts would look different: 3 relabeled

    """

  expect run_tool("--short", input) == CommandResult { stdout }
}

test "--short keeps the usual labels if more than three digits would make them longer"
    with scenarios {
  input = """
    name,scale,min,max,width
    Flat,linear,25001,25001,80
    Odometer,linear,2000000,2000005,400
    Index,linear,10000,11250,400
    Price,linear,100000,112500,400
    Users,linear,1000000,1010000,400
    Small,linear,8750,10000,400

    """

  stdout = """
    Flat: same (nothing changes)
      data    25001 to 25001, linear, 80 px
      old                                   #
              +-----------------------------+-----------------------------+
            25000                         25001                         25002
      new                                   #
              +-----------------------------+-----------------------------+
            25000                         25001                         25002

    Odometer: fixed (repeated labels, label doesn't match its tick)
      data    2000000 to 2000005, linear, 400 px
      old     #############################################################
              +-----------+-----------+-----------+-----------+-----------+
            2e+06       2e+06       2e+06       2e+06       2e+06       2e+06
      new     #############################################################
              +-----------+-----------+-----------+-----------+-----------+
           2000000     2000001     2000002     2000003     2000004     2000005

    Index: rescaled (the ends of the axis move)
      data    10000 to 11250, linear, 400 px
      old     #######################################################
              +--------+-------+--------+-------+--------+-------+--------+
            10000    10200   10400    10600   10800    11000   11200    11400
      new     #############################################################
              +-----------+-----------+-----------+-----------+-----------+
            10000       10250       10500       10750       11000       11250

    Price: rescaled (the ends of the axis move)
      data    100000 to 112500, linear, 400 px
      old     #######################################################
              +--------+-------+--------+-------+--------+-------+--------+
           100000   102000  104000   106000  108000   110000  112000   114000
      new     #############################################################
              +-----------+-----------+-----------+-----------+-----------+
            100k       102.5k       105k       107.5k       110k       112.5k

    Users: relabeled (the same ticks are written differently)
      data    1000000 to 1010000, linear, 400 px
      old     #############################################################
              +-----------+-----------+-----------+-----------+-----------+
            1e+06     1.002e+06   1.004e+06   1.006e+06   1.008e+06   1.01e+06
      new     #############################################################
              +-----------+-----------+-----------+-----------+-----------+
             1M        1.002M      1.004M      1.006M      1.008M       1.01M

    Small: rescaled (the ends of the axis move)
      data    8750 to 10000, linear, 400 px
      old           #######################################################
              +--------+-------+--------+-------+--------+-------+--------+
            8600     8800    9000     9200    9400     9600    9800     10000
      new     #############################################################
              +-----------+-----------+-----------+-----------+-----------+
            8.75k        9k         9.25k       9.5k        9.75k        10k

    5 of 6 charts would look different: 1 fixed, 3 rescaled, 1 relabeled

    """

  expect run_tool("--short", input) == CommandResult { stdout }
}

test "--short weighs each axis, and its crowding, by its short labels" with scenarios {
  input = """
    name,scale,min,max,width
    Tile,linear,0,600000,120
    Badge,linear,100000,200000,40
    Dot,linear,20000,30000,20

    """

  stdout = """
    Tile: rescaled (the ends of the axis move)
      data    0 to 600000, linear, 120 px
      old     #####################################
              +-----------------------------+-----------------------------+
              0                          500000                         1e+06
      new     #############################################################
              +-------------------+-------------------+-------------------+
              0                 200k                400k                600k

    Badge: rescaled (the ends of the axis move)
      data    100000 to 200000, linear, 40 px
      old                 #############
              +-----------------------------------------------------------+
              0                                                        500000
      new     #############################################################
              +-----------------------------------------------------------+
            100k                                                        200k

    Dot: rescaled (the ends of the axis move; the new labels are crowded)
      data    20000 to 30000, linear, 20 px
      old                             #############
              +-----------------------------------------------------------+
              0                                                         50000
      new     #############################################################
              +-----------------------------------------------------------+
             20k                                                         30k

    3 of 3 charts would look different: 3 rescaled

    """

  expect run_tool("--short", input) == CommandResult { stdout }
}

test "--short labels the axis that a group shares" with scenarios {
  input = """
    name,scale,min,max,width,include,group
    North,linear,1000,4000,800,,Stores
    South,linear,3500,9700,400,0 12500,Stores

    """

  stdout = """
    North: rescaled (the ends of the axis move)
      data    1000 to 4000, linear, 800 px, group Stores
      old     #############################################################
              +---------+---------+---------+---------+---------+---------+
            1000      1500      2000      2500      3000      3500      4000
      new          ###############
              +-----------+-----------+-----------+-----------+-----------+
              0         2.5k         5k         7.5k         10k        12.5k

    South: rescaled (the ends of the axis move)
      data    3500 to 9700, linear, 400 px, including 0 12500, group Stores
      old         ######################################################
              +--------+-------+--------+-------+--------+-------+--------+
            3000     4000    5000     6000    7000     8000    9000     10000
      new                      ###############################
              +-----------+-----------+-----------+-----------+-----------+
              0         2.5k         5k         7.5k         10k        12.5k

    2 of 2 charts would look different: 2 rescaled

    """

  expect run_tool("--short", input) == CommandResult { stdout }
}

test "--short works with --changed and --brief" with scenarios {
  input = """
    name,scale,min,max,width
    CPU use,linear,0,97,400
    Visits,linear,0,9500,400
    Load,linear,1,1.5,400
    Badge,linear,100000,200000,40

    """

  stdout = """
    Visits: relabeled (the same ticks are written differently)
    Load: fixed (data runs off the top)
    Badge: rescaled (the ends of the axis move)
    3 of 4 charts would look different: 1 fixed, 1 rescaled, 1 relabeled

    """

  expect run_tool("--changed --short --brief", input) == CommandResult { stdout }
}

test "--short doesn't let the input use its letters" with scenarios {
  input = """
    name,scale,min,max,include
    A,linear,25k,30000,
    B,linear,0,1.5M,
    C,linear,0,30000,1B

    """

  result = run_tool("--short", input)
  expect result.stdout == "0 of 0 charts would look different; 3 rows couldn't be read\n"
  expect result == run_tool("", input)
}
