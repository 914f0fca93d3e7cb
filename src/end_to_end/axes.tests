// The old and new axes that the command draws.
import server/scenarios { CommandResult }
import ../main { run_tool }

test "the report names each old axis's faults, and draws an axis without them" with scenarios {
  input = """
    name,scale,min,max,width
    Drawdown,linear,-1,0,800
    Drift,linear,0,0.0000005,400
    Requests,log,1,90000,100
    Everything,linear,-1e308,1e308,320

    """

  stdout = """
    Drawdown: fixed (negative zero)
      data    -1 to 0, linear, 800 px
      old     #############################################################
              +-----+-----+-----+-----+-----+-----+-----+-----+-----+-----+
            -1.0  -0.9  -0.8  -0.7  -0.6  -0.5  -0.4  -0.3  -0.2  -0.1  -0.0
      new     #############################################################
              +-----+-----+-----+-----+-----+-----+-----+-----+-----+-----+
            -1.0  -0.9  -0.8  -0.7  -0.6  -0.5  -0.4  -0.3  -0.2  -0.1   0.0

    Drift: fixed (repeated labels, label doesn't match its tick)
      data    0 to 5e-7, linear, 400 px
      old     #############################################################
              +-----------+-----------+-----------+-----------+-----------+
          0.000000    0.000000    0.000000    0.000000    0.000000    0.000000
      new     #############################################################
              +-----------+-----------+-----------+-----------+-----------+
              0         1e-7        2e-7        3e-7        4e-7        5e-7

    Requests: fixed (data runs off the top)
      data    1 to 90000, logarithmic, 100 px
      old     #############################################################>>
              +-----------------------------+-----------------------------+
              1                            100                          10000
      new     ###################################################
              +-----------------------------+-----------------------------+
              1                           1000                         1000000

    Everything: fixed (no usable axis)
      data    -1e308 to 1e308, linear, 320 px
      old     no usable axis
      new     #############################################################
              +--------------+--------------+--------------+--------------+
           -1e308         -5e307            0            5e307          1e308

    4 of 4 charts would look different: 4 fixed

    """

  expect run_tool("saved/charts.csv", files: [("saved/charts.csv", input)])
    == CommandResult { stdout }
}

test "flat data gets a tick on each side" with scenarios {
  input = """
    name,scale,min,max,width
    Price,linear,5.37,5.37,400
    Quota,linear,100,100,400
    Rating,linear,5.00,5,400
    Errors,linear,0,0,400
    Gain,log,10,10,400

    """

  stdout = """
    Price: rescaled (the ends of the axis move)
      data    5.37 to 5.37, linear, 400 px
      old                                      #
              +-----------+-----------+-----------+-----------+-----------+
             4.0         4.5         5.0         5.5         6.0         6.5
      new                                   #
              +-----------------------------+-----------------------------+
            5.36                          5.37                          5.38

    Quota: rescaled (the ends of the axis move)
      data    100 to 100, linear, 400 px
      old                                   #
              +--------------+--------------+--------------+--------------+
            99.0           99.5           100.0          100.5          101.0
      new                                   #
              +-----------------------------+-----------------------------+
              0                            100                           200

    Rating: respaced (the ticks between the ends move)
      data    5 to 5, linear, 400 px
      old                                   #
              +--------------+--------------+--------------+--------------+
             4.0            4.5            5.0            5.5            6.0
      new                                   #
              +-----------------------------+-----------------------------+
              4                             5                             6

    Errors: respaced (the ticks between the ends move)
      data    0 to 0, linear, 400 px
      old                                   #
              +--------------+--------------+--------------+--------------+
            -1.0           -0.5            0.0            0.5            1.0
      new                                   #
              +-----------------------------+-----------------------------+
             -1                             0                             1

    Gain: rescaled (the ends of the axis move)
      data    10 to 10, logarithmic, 400 px
      old     #
              +-----------------------------------------------------------+
             10                                                          100
      new                                   #
              +-----------------------------+-----------------------------+
              1                            10                            100

    5 of 5 charts would look different: 3 rescaled, 2 respaced

    """

  expect run_tool("", input) == CommandResult { stdout }
}

test "logarithmic ticks follow the pattern that suits the data" with scenarios {
  input = """
    name,scale,min,max,width
    Latency,log,2,90,400
    Dose,log,3,300,320
    Pressure,log,41,47,400
    Scale,log,1e-9,1e9,480

    """

  stdout = """
    Latency: rescaled (the ends of the axis move)
      data    2 to 90, logarithmic, 400 px
      old              ###################################################
              +-----------------------------+-----------------------------+
              1                            10                            100
      new     ###########################################################
              +-------------+----------+---------+-------------+----------+
              2             5         10        20            50         100

    Dose: rescaled (the ends of the axis move)
      data    3 to 300, logarithmic, 320 px
      old               #########################################
              +-------------------+-------------------+-------------------+
              1                  10                  100                1000
      new     #############################################################
              +---------------+-------------+---------------+-------------+
              3              10            30              100           300

    Pressure: rescaled (the ends of the axis move)
      data    41 to 47, logarithmic, 400 px
      old                                          ####
              +-----------------------------------------------------------+
             10                                                          100
      new     #############################################################
              +----------+---------+---------+---------+---------+--------+
             41         42        43        44        45        46       47

    Scale: respaced (the ticks between the ends move)
      data    1e-9 to 1e9, logarithmic, 480 px
      old     #############################################################
              +------+-----+------+------+-----+------+------+-----+------+
            1e-09  1e-07 1e-05  0.001   0.1   10    1000  100000 1e+07  1e+09
      new     #############################################################
              +---------+---------+---------+---------+---------+---------+
            1e-9      1e-6      1e-3        1        1e3       1e6       1e9

    4 of 4 charts would look different: 3 rescaled, 1 respaced

    """

  expect run_tool("", input) == CommandResult { stdout }
}

test "the new axis is exact where floats aren't" with scenarios {
  input = """
    name,scale,min,max,width
    Sum,linear,0,0.30000000000000004,240
    Serial,linear,100000000000000000000,100000000000000000001,160

    """

  stdout = """
    Sum: same (nothing changes)
      data    0 to 0.30000000000000004, linear, 240 px
      old     ##############################################
              +--------------+--------------+--------------+--------------+
             0.0            0.1            0.2            0.3            0.4
      new     ##############################################
              +--------------+--------------+--------------+--------------+
             0.0            0.1            0.2            0.3            0.4

    Serial: fixed (no usable axis)
      data    100000000000000000000 to 100000000000000000001, linear, 160 px
      old     no usable axis
      new     #############################################################
              +-----------------------------------------------------------+
      100000000000000000000                                     100000000000000000001

    1 of 2 charts would look different: 1 fixed

    """

  expect run_tool("", input) == CommandResult { stdout }
}

test "labels keep 8 pixels apart if they can, and the usual weights come last" with scenarios {
  input = """
    name,scale,min,max,width,whole
    Fits,linear,0,20,17,
    Tight,linear,0,20,16,
    Quarter,linear,9,14,18,
    A,log,40.4,40.5,20,yes
    B,log,40.4,40.5,19,yes
    C,log,40.95,41.05,400,yes
    D,log,40.95,41.05,25,yes

    """

  stdout = """
    Fits: rescaled (the ends of the axis move)
      data    0 to 20, linear, 17 px
      old     #############
              +-----------------------------------------------------------+
              0                                                          100
      new     #############################################################
              +-----------------------------------------------------------+
              0                                                          20

    Tight: rescaled (the ends of the axis move; the new labels are crowded)
      data    0 to 20, linear, 16 px
      old     #############
              +-----------------------------------------------------------+
              0                                                          100
      new     #############################################################
              +-----------------------------------------------------------+
              0                                                          20

    Quarter: same (nothing changes)
      data    9 to 14, linear, 18 px
      old                                ################
              +-----------------------------------------------------------+
              0                                                          20
      new                                ################
              +-----------------------------------------------------------+
              0                                                          20

    A: rescaled (the ends of the axis move)
      data    40.4 to 40.5, logarithmic, 20 px, whole
      old                                         #
              +-----------------------------------------------------------+
             10                                                          100
      new                             #######
              +-----------------------------------------------------------+
             40                                                          41

    B: rescaled (the ends of the axis move)
      data    40.4 to 40.5, logarithmic, 19 px, whole
      old                                         #
              +-----------------------------------------------------------+
             10                                                          100
      new                                                     #
              +-----------------------------------------------------------+
              1                                                          100

    C: rescaled (the ends of the axis move)
      data    40.95 to 41.05, logarithmic, 400 px, whole
      old                                          #
              +-----------------------------------------------------------+
             10                                                          100
      new                                  ####
              +-----------------------------+-----------------------------+
             40                            41                            42

    D: rescaled (the ends of the axis move)
      data    40.95 to 41.05, logarithmic, 25 px, whole
      old                                          #
              +-----------------------------------------------------------+
             10                                                          100
      new                                  ####
              +-----------------------------------------------------------+
             40                                                          42

    6 of 7 charts would look different: 6 rescaled

    """

  expect run_tool("", input) == CommandResult { stdout }
}
