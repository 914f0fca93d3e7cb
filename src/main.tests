// The options and the exit codes. These tests, and those in end_to_end/, run the real main and the
// real C code on a simulated machine.
import server/scenarios { CommandResult, run_command, start_command }

const header = "name,scale,min,max,width\n"
const one_chart = header + "cpu,linear,0,97,400\n"

// Runs the command once, on a machine of its own.
pub fn run_tool(arguments: Str, input: [u8] = [], files: [(Str, [u8])] = []) -> CommandResult {
  var result = CommandResult {}
  scenarios.run(main, autostart: false, files: files, () => {
    result = run_command(arguments, input)
  })

  result
}

test "charts come from a file or standard input" with scenarios {
  from_file = run_tool("--brief in.csv", files: [("in.csv", one_chart)])
  expect from_file
    == CommandResult { stdout: "cpu: same (nothing changes)\n0 of 1 chart would look different\n" }

  expect run_tool("--brief", one_chart) == from_file
  expect run_tool("--brief -", one_chart) == from_file
}

test "--changed leaves out the charts that stay the same, but counts them" with scenarios {
  input = "{header}cpu,linear,0,97,400\nload,linear,1,1.5,400\n"
  expect run_tool("--changed", input).stdout == """
    load: fixed (data runs off the top)
      data    1 to 1.5, linear, 400 px
      old     #############################################################>>
              +--------------+--------------+--------------+--------------+
             1.0            1.1            1.2            1.3            1.4
      new     #############################################################
              +-----------+-----------+-----------+-----------+-----------+
             1.0         1.1         1.2         1.3         1.4         1.5

    1 of 2 charts would look different: 1 fixed

    """
}

test "a refused axis exits with 1" with scenarios {
  expect run_tool("--brief", "{header}queue,log,0,10,\n") == CommandResult {
    exit_code: 1,
    stdout: "queue: refused (a logarithmic axis can't show zero or a negative value)\n"
      + "1 of 1 chart would look different: 1 refused\n",
  }
}

test "a bad row exits with 2, after the others are reported" with scenarios {
  result = run_tool("", "{header}a,log,2,1,\nqueue,log,0,10,\n")
  expect result.exit_code == 2 and result.stderr == "ticks: line 2: min is above max\n"
  expect result.stdout.starts_with("queue: refused")
  expect result.stdout.ends_with("1 refused; 1 row couldn't be read\n")
}

test "input that can't be read exits with 2" with scenarios {
  expect run_tool("x")
    == CommandResult { exit_code: 2, stderr: "ticks: \"x\": no such file or folder\n" }
  expect run_tool("", [0xff])
    == CommandResult { exit_code: 2, stderr: "ticks: the input isn't UTF-8\n" }
  expect run_tool("", "name,min,max\n")
    == CommandResult { exit_code: 2, stderr: "ticks: there's no scale column\n" }
  expect run_tool("", "{header}\"a")
    == CommandResult { exit_code: 2, stderr: "ticks: line 2: a quote isn't closed\n" }
}

test "a reader that goes away ends the tool with 141" with scenarios {
  scenarios.run(main, autostart: false, files: [("in.csv", one_chart)], () => {
    process = start_command("in.csv")
    process.close_output()
    expect process.wait_for_exit(1m) == 141
  })
}
