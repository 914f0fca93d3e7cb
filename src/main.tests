// These tests run the real main, and the real C code, on a simulated machine.
import server/scenarios { CommandResult, run_command, start_command }

const header = "name,scale,min,max,width\n"

fn with_tool(scene: fn()) {
  scenarios.run(main, autostart: false, files: [("in.csv", "{header}cpu,linear,0,97,400\n")], scene)
}

test "charts come from a file or standard input" with scenarios {
  with_tool(() => {
    from_file = run_command("--brief in.csv")
    expect from_file == CommandResult {
      stdout: "cpu: same (nothing changes)\n0 of 1 chart would look different\n",
    }

    expect run_command("--brief", input: "{header}cpu,linear,0,97,400\n") == from_file
    expect run_command("--brief -", input: "{header}cpu,linear,0,97,400\n") == from_file
  })
}

test "--changed leaves out the charts that stay the same, but counts them" with scenarios {
  with_tool(() => {
    input = "{header}cpu,linear,0,97,400\nload,linear,1,1.5,400\n"
    expect run_command("--changed", input: input).stdout == """
      load: fixed (data runs off the top)
        data    1 to 1.5, linear, 400 px
        old     #############################################################>>
                +--------------+--------------+--------------+--------------+
               1.0            1.1            1.2            1.3            1.4
        new     #############################################################
                +-----------+-----------+-----------+-----------+-----------+
               1.0         1.1         1.2         1.3         1.4         1.5

      1 of 2 charts would look different: 1 fixed

      """
  })
}

test "a refused axis exits with 1" with scenarios {
  with_tool(() => {
    expect run_command("--brief", input: "{header}queue,log,0,10,\n") == CommandResult {
      exit_code: 1,
      stdout: "queue: refused (a logarithmic axis can't show zero or a negative value)\n"
        + "1 of 1 chart would look different: 1 refused\n",
    }
  })
}

test "a bad row exits with 2, after the others are reported" with scenarios {
  with_tool(() => {
    result = run_command("", input: "{header}a,log,2,1,\nqueue,log,0,10,\n")
    expect result.exit_code == 2 and result.stderr == "ticks: line 2: min is above max\n"
    expect result.stdout.starts_with("queue: refused")
    expect result.stdout.ends_with("1 refused; 1 row couldn't be read\n")
  })
}

test "input that can't be read exits with 2" with scenarios {
  with_tool(() => {
    expect run_command("x")
      == CommandResult { exit_code: 2, stderr: "ticks: \"x\": no such file or folder\n" }
    expect run_command("", input: [0xff])
      == CommandResult { exit_code: 2, stderr: "ticks: the input isn't UTF-8\n" }
    expect run_command("", input: "name,min,max\n")
      == CommandResult { exit_code: 2, stderr: "ticks: there's no scale column\n" }
    expect run_command("", input: "{header}\"a")
      == CommandResult { exit_code: 2, stderr: "ticks: line 2: a quote isn't closed\n" }
  })
}

test "a reader that goes away ends the tool with 141" with scenarios {
  with_tool(() => {
    process = start_command("in.csv")
    process.close_output()
    expect process.wait_for_exit(1m) == 141
  })
}

test "an axis reaches the included values, and the bars show only the data" with scenarios {
  input = """
    name,scale,min,max,include
    Bars,linear,35,97,0
    Losses,linear,-80,-45,0
    Latency,log,20,90,1000 1

    """

  stdout = """
    Bars: rescaled (the ends of the axis move)
      data    35 to 97, linear, 400 px, including 0
      old         ######################################################
              +--------+-------+--------+-------+--------+-------+--------+
             30       40      50       60      70       80      90       100
      new                          ######################################
              +-----------+-----------+-----------+-----------+-----------+
              0          20          40          60          80          100

    Losses: rescaled (the ends of the axis move)
      data    -80 to -45, linear, 400 px, including 0
      old     ######################################################
              +--------------+--------------+--------------+--------------+
             -80            -70            -60            -50            -40
      new     ###########################
              +--------------+--------------+--------------+--------------+
             -80            -60            -40            -20             0

    Latency: rescaled (the ends of the axis move)
      data    20 to 90, logarithmic, 400 px, including 1000 1
      old                       ########################################
              +-----------------------------------------------------------+
             10                                                          100
      new                               ##############
              +-------------------+-------------------+-------------------+
              1                  10                  100                1000

    3 of 3 charts would look different: 3 rescaled

    """

  with_tool(() => {
    expect run_command("", input: input) == CommandResult { stdout }
  })
}

test "a whole chart has whole ticks" with scenarios {
  input = """
    name,scale,min,max,Whole
    Years,linear,2015,2025,yes
    Outages,linear,0,3, YES 
    Rate,linear,0,3,no
    Mean,linear,5.37,5.37,yes

    """

  stdout = """
    Years: rescaled (the ends of the axis move)
      data    2015 to 2025, linear, 400 px, whole
      old          ###################################################
              +---------+---------+---------+---------+---------+---------+
            2014      2016      2018      2020      2022      2024      2026
      new     #############################################################
              +-----+-----+-----+-----+-----+-----+-----+-----+-----+-----+
            2015  2016  2017  2018  2019  2020  2021  2022  2023  2024  2025

    Outages: respaced (the ticks between the ends move)
      data    0 to 3, linear, 400 px, whole
      old     #############################################################
              +---------+---------+---------+---------+---------+---------+
             0.0       0.5       1.0       1.5       2.0       2.5       3.0
      new     #############################################################
              +-------------------+-------------------+-------------------+
              0                   1                   2                   3

    Rate: same (nothing changes)
      data    0 to 3, linear, 400 px
      old     #############################################################
              +---------+---------+---------+---------+---------+---------+
             0.0       0.5       1.0       1.5       2.0       2.5       3.0
      new     #############################################################
              +---------+---------+---------+---------+---------+---------+
             0.0       0.5       1.0       1.5       2.0       2.5       3.0

    Mean: rescaled (the ends of the axis move)
      data    5.37 to 5.37, linear, 400 px, whole
      old                                      #
              +-----------+-----------+-----------+-----------+-----------+
             4.0         4.5         5.0         5.5         6.0         6.5
      new                           #
              +-----------------------------------------------------------+
              5                                                           6

    3 of 4 charts would look different: 2 rescaled, 1 respaced

    """

  with_tool(() => {
    expect run_command("", input: input) == CommandResult { stdout }
  })
}

test "a whole logarithmic axis starts at 1 or above" with scenarios {
  input = """
    name,scale,min,max,whole,include
    Retries,log,1,3,yes,
    One,log,1,1,yes,
    Share,log,0.5,80,yes,
    Floor,log,2,80,yes,0.1

    """

  stdout = """
    Retries: rescaled (the ends of the axis move)
      data    1 to 3, logarithmic, 400 px, whole
      old     ##############################
              +-----------------------------------------------------------+
              1                                                          10
      new     #############################################################
              +-------------------------------------+---------------------+
              1                                     2                     3

    One: same (nothing changes)
      data    1 to 1, logarithmic, 400 px, whole
      old     #
              +-----------------------------------------------------------+
              1                                                          10
      new     #
              +-----------------------------------------------------------+
              1                                                          10

    1 of 2 charts would look different: 1 rescaled; 2 rows couldn't be read

    """

  stderr = """
    ticks: line 4: a logarithmic axis of whole numbers can't reach below 1
    ticks: line 5: a logarithmic axis of whole numbers can't reach below 1

    """

  with_tool(() => {
    expect run_command("", input: input) == CommandResult { exit_code: 2, stdout, stderr }
  })
}
