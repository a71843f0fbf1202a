// These tests run the real main on a simulated machine.
import server/scenarios { CommandResult, run_command, start_command }

// With no walls, the ratio at d meters is 70 - 20 log10(d).
const open_floor = """
  grid 0 0 10 10 5
  noise -90
  loss-at-1m 40
  loss-per-decade 20
  transmitter 0 0 20 1
  """

const open_map = "y/x,0,5,10\n10,50.00,49.03,46.99\n5,56.02,53.01,49.03\n0,70.00,56.02,50.00\n"

const two_apart = """
  grid 0 0 20 0 2
  noise -92
  loss-at-1m 46.5
  loss-per-decade 28
  transmitter 1 0 14 011
  transmitter 19 0 14 6

  """

// With these lines, a spot shows 70 dB less its walls.
const no_fading = "noise -90\nloss-at-1m 40\nloss-per-decade 0"

const report_header = "x,y,channel,spots,usable,weak,jammed,percent\n"

fn with_tool(scene: fn()) {
  scenarios.run(main, autostart: false, files: [("floor", open_floor)], scene)
}

fn expect_output(options: Str, plan: Str, output: Str) {
  with_tool(() => {
    expect run_command(options, input: plan) == CommandResult { stdout: output }
  })
}

fn expect_map(lines: Str, map: Str) { expect_output("", "{no_fading}\n{lines}", map) }

// The message is all that's printed.
fn expect_mistake(options: Str, plan: Str, message: Str) {
  with_tool(() => {
    expect run_command(options, input: plan)
      == CommandResult { exit_code: 1, stderr: "signal-map: {message}\n" }
  })
}

fn expect_wrong_channels(options: Str, plan: Str) {
  with_tool(() => {
    outcome = run_command(options, input: plan)
    expect outcome.exit_code == 2 and outcome.stdout == "" and outcome.stderr.contains("--channels")
  })
}

// The command line

test "the plan comes from a file or from standard input" with scenarios {
  with_tool(() => {
    expect run_command("floor") == CommandResult { stdout: open_map }
    expect run_command(each("", "-"), input: open_floor) == CommandResult { stdout: open_map }
  })
}

test "a wrong command line exits with 2" with scenarios {
  with_tool(() => {
    expect run_command("x")
      == CommandResult { exit_code: 2, stderr: "signal-map: \"x\": no such file or folder\n" }
    expect run_command("floor floor").exit_code == 2
    expect run_command("--help").stdout.contains("wall X1 Y1 X2 Y2 DB")
    expect run_command("--help").stdout.contains("opening X1 Y1 X2 Y2 DB")
  })
}

test "a wrong list of channels is a wrong command line" with scenarios {
  expect_wrong_channels("--channels{each(" 1,6,1", "=", "", " 1,x", " -1")}", two_apart)
}

test "giving --channels twice is a wrong command line" with scenarios {
  plan = "grid 0 0 10 0 5\n{no_fading}\ntransmitter 0 0 20 1\ntransmitter 10 0 20 1\n"
  options = each(
    "--channels 1 --channels 6",
    "--channels=1,6 --report --channels=1,6",
    "--channels 1 - --channels 6 --channels 11",
  )
  expect_wrong_channels(options, plan)
}

test "giving --report twice is the same as once" with scenarios {
  with_tool(() => {
    expect run_command("--report --report floor") == run_command("--report floor")
  })
}

test "a reader that goes away ends the tool with 141" with scenarios {
  with_tool(() => {
    process = start_command("floor")
    process.close_output()
    expect process.wait_for_exit(1m) == 141
  })
}

// Mistakes in the plan

test "a plan with a mistake gets a message and no map" with scenarios {
  expect_mistake("", "{open_floor}\nwall 1 2", "line 6: expected 'wall X1 Y1 X2 Y2 DB'")
}

test "a mistake on any line, among good ones, leaves no map" with scenarios {
  var lines = "{open_floor}\nwall 1 -1 1 1 3".lines().map(line => "{line}")
  at = each(0..6)
  lines.insert(at, "wall 0 0 1 1 thick")
  expect_mistake("", lines.join("\n"), "line {at + 1}: a loss must be a number, not 'thick'")
}

test "a line that's missing is named" with scenarios {
  plan = "grid 0 0 4 4 2\nloss-at-1m 40\nloss-per-decade 30\ntransmitter 1 1 20 1\n"
  expect_mistake("", plan, "the plan needs a line 'noise DBM'")
}

test "a mistake gets the same answer with any option" with scenarios {
  options = each("--report", "--channels 1,6", "--report --channels 1,6")
  plan = "{open_floor}\nwall 1 2"
  with_tool(() => {
    expect run_command(options, input: plan) == run_command("", input: plan)
    expect run_command("{options} x") == run_command("x")
  })
}

test "a mistyped opening gets a message with its line, and no other output" with scenarios {
  start = """
    grid 0 0 10 6 2
    noise -90
    loss-at-1m 40
    loss-per-decade 30
    transmitter 2 2 20 1
    wall 5 0 5 6 12
    """
  (lines, number) =
    each(("opening 5 1 5 2 2\nopening 5.1 3 5.1 4 2", 8), ("opening 5 5.5 5 6.4 2", 7))
  options = each("", "--report", "--channels 1,6")
  message = "line {number}: the opening doesn't lie along a wall"
  expect_mistake(options, "{start}\n{lines}\n", message)
}

test "an opening can't span a millimeter's gap, or a change of loss" with scenarios {
  (options, lines, number) = each(
    ("", "wall 0 0 3.2 0 12\nwall 9 0 3.201 0 12\nopening 2.25 0 4.25 0 2", 8),
    ("--report", "opening 2.25 0 4.25 0 2\nwall 0 0 3.2 0 12\nwall 9 0 3.2 0 5", 6),
  )
  plan = "grid 0 1 10 1 1\n{no_fading}\ntransmitter 3 -1 20 1\n{lines}\n"
  expect_mistake(options, plan, "line {number}: the opening doesn't lie along a wall")
}

// The map

test "a second transmitter interferes only on the same channel" with scenarios {
  (channel, row) = each((1, "0,20.00,0.00,20.00"), (6, "0,70.00,56.02,70.00"))
  plan = "{open_floor}\ntransmitter 10 0 20 {channel}"
  with_tool(() => {
    expect run_command("", input: plan).stdout.ends_with("\n{row}\n")
  })
}

test "a spot adds up its rivals and the noise, and in a tie shows the worse ratio" with scenarios {
  plan = """
    grid 0 0 20 0 5
    noise -60
    loss-at-1m 40
    loss-per-decade 20
    transmitter 0 0 20 6
    transmitter 20 0 20 1
    transmitter 10 20 20 1
    transmitter 10 -20 20 1
    """
  expect_output("", plan, "y/x,0,5,10,15,20\n0,40.00,26.02,2.92,9.20,23.87\n")
}

const four_radios = """
  grid 0 0 50 0 5
  noise -80
  loss-at-1m 40
  loss-per-decade 30
  usable 24.72
  transmitter 0 0 20 6
  transmitter 20 0 20 1
  transmitter 12.50 8 -10 1
  transmitter -15 0 10 11 fixed
  wall 42 -5 42 5 6
  """

test "neither the threshold nor a fixed transmitter changes the map" with scenarios {
  plan = four_radios.replace(each("usable 24.72", "fixed", "neither"), "")
  map = "y/x,0,5,10,15,20,25,30,35,40,45,50\n"
    + "0,60.00,39.03,25.69,34.72,57.55,37.87,29.43,24.41,20.79,12.03,9.67\n"
  expect_output("", plan, map)
}

test "a plan with every number at its limit gets a map" with scenarios {
  plan = """
    grid -1e6 -1e6 1e6 -1e6 1e6
    noise 10000
    loss-at-1m 10000
    loss-per-decade 10000
    transmitter -1e6 -1e6 -10000 9223372036854775807
    transmitter -1e6 -1e6 -10000 9223372036854775807
    wall 1 -1e6 1e6 1e6 10000
    """
  map = "y/x,-1000000,0,1000000\n-1000000,-30000.00,-90000.00,-103010.30\n"
  expect_output("", plan, map)
}

// Walls and corners

test "the diagonal pays once for a room's corner, however the room is drawn" with scenarios {
  room = each(
    "wall 0.3 0.3 0.3 -1 10\nwall 0.3 0.3 -1 0.3 3",
    "wall -1 0.3 0.3 0.3 3\nwall 0.3 0 0.3 -1 10\nwall 0.3 0 0.30000000000000004 0.29999 10",
  )
  map = "y/x,0,5,10\n10,47.00,46.03,36.99\n5,53.02,43.01,39.03\n0,70.00,46.02,40.00\n"
  expect_output("", "{open_floor}\n{room}", map)
}

test "a corner costs one wall, and a wall that a ray starts on or follows is free" with scenarios {
  plan = """
    grid 0 0 6 6 3
    transmitter 0 0 20 1
    wall -1 1 1 -1 20
    wall 2 2 2 5 10
    wall 2 2 5 2 3
    wall 1 0 5 0 30
    wall 4 0 4 -2 4
    """
  expect_map(plan, "y/x,0,3,6\n6,70.00,60.00,60.00\n3,70.00,60.00,67.00\n0,70.00,70.00,66.00\n")
}

test "a step of many decimals still reaches a far corner's ray" with scenarios {
  // The last spot is at (40, 0), and its ray grazes the corner.
  plan = """
    grid 0 0 40 0 0.03333333333333333
    noise -95
    loss-at-1m 40
    loss-per-decade 30
    transmitter 38 2 20 1
    wall 39.5 0.5 35 0.5 10
    wall 39.5 0.5 39.5 -5 10
    """
  with_tool(() => {
    last_column =
      run_command("", input: plan).stdout.lines().map(row => "{row.cut_last(',').1 else ""}")
    expect last_column == ["40", "51.45"]
  })
}

const jointed_wall = "wall 0 0 4 1.714286 12\nwall 4 1.714286 7 3 12"

test "a six-decimal joint doesn't take a transmitter off its wall" with scenarios {
  plan = "grid 2 -2 2 4 6\ntransmitter 2 0.857 20 1\n{each("wall 0 0 7 3 12", jointed_wall)}"
  expect_map(plan, "y/x,2\n4,70.00\n-2,70.00\n")
}

// Openings

test "a ray through a door pays the door's loss, and at its ends the greater" with scenarios {
  plan = """
    grid 10 -6 10 6 2
    noise -90
    loss-at-1m 40
    loss-per-decade 20
    transmitter 0 0 20 1
    wall 5 -5 5 5 12
    opening 5 -1 5 2 2
    """
  map = "y/x,10\n6,36.66\n4,37.36\n2,47.83\n0,48.00\n-2,37.83\n-4,37.36\n-6,36.66\n"
  expect_output("", plan, map)
}

test "an opening may cost less or more than its wall, and other walls are still paid for"
    with scenarios {
  plan = """
    opening 3 4 1 4 0
    opening 5 4 7 4 25
    grid 0 8 16 8 2
    transmitter 0 0 20 1
    wall -2 4 7 4 6
    wall -2 6 20 6 3
    """
  map = "y/x,0,2,4,6,8,10,12,14,16\n8,61.00,61.00,67.00,61.00,61.00,42.00,42.00,42.00,67.00\n"
  expect_map(plan, map)
}

test "an opening opens both copies of a wall, and the greater of two openings applies"
    with scenarios {
  plan = """
    grid 1 4 17 4 2
    transmitter 0 0 20 1
    wall 0 2 10 2 12
    wall 10 2 0 2 9
    opening 3 2 7 2 5
    opening 1 2 5 2 1
    """
  map = "y/x,1,3,5,7,9,11,13,15,17\n4,58.00,69.00,69.00,65.00,65.00,65.00,65.00,58.00,58.00\n"
  expect_map(plan, map)
}

test "a wall that crosses a door at a very shallow angle stays shut" with scenarios {
  plan = """
    grid 2 1 11 1 1
    transmitter 3 -1 20 1
    wall 0 0 9 0 12
    wall 0 -0.003 6 0.003 7
    opening 2 0 4 0 1
    """
  row = "1,62.00,63.00,62.00,51.00,51.00,51.00,51.00,58.00,58.00,58.00"
  expect_map(plan, "y/x,2,3,4,5,6,7,8,9,10,11\n{row}\n")
}

// Openings that are rounded off their walls

test "an opening in a slanted wall may have four decimals" with scenarios {
  plan = """
    grid 0 6 9 6 1
    transmitter 0 -4 20 1
    wall 0 0 9 3 10
    opening 1 0.3333 2 0.6667 3
    """
  map = "y/x,0,1,2,3,4,5,6,7,8,9\n6,60.00,60.00,60.00,67.00,67.00,60.00,60.00,60.00,60.00,60.00\n"
  expect_map(plan, map)
}

test "a rounded door doesn't take a transmitter off its wall" with scenarios {
  four_decimals = """
    grid 10 -2 10 2 4
    transmitter 10.2396 0.1773 20 1
    wall 1.068 0.2803 17.067 0.1005 12
    opening 11.7336 0.1604 12.6335 0.1503 2
    """
  six_decimals = """
    grid 2 -2 2 4 6
    transmitter 2 0.857 20 1
    wall 0 0 7 3 12
    opening 4 1.714286 5 2.142857 2
    """
  (plan, map) = each(
    (four_decimals, "y/x,10\n2,70.00\n-2,70.00\n"),
    (six_decimals, "y/x,2\n4,70.00\n-2,70.00\n"),
  )
  expect_map(plan, map)
}

test "a rounded door doesn't put a transmitter on a wall that's made longer" with scenarios {
  plan = """
    grid 0 1 10 1 10
    transmitter 5.00015 1 20 1
    wall 5 0 5 10 12
    opening 5.0001 8 5.0001 9 2
    """
  expect_map("{plan}\n{each("", "wall 5 -10 5 0 12")}", "y/x,0,10\n1,58.00,70.00\n")
}

test "a door opens both copies of a slanted wall that has four decimals" with scenarios {
  plan = """
    grid 3.5 8 9.5 8 1
    transmitter 6.5 0 20 1
    wall 0 1.9262 12 4.1383 12
    wall 4 2.6635 9 3.5852 12
    opening 6 3.0323 7 3.2166 2
    """
  expect_map(plan, "y/x,3.5,4.5,5.5,6.5,7.5,8.5,9.5\n8,58.00,58.00,68.00,68.00,68.00,58.00,58.00\n")
}

test "a door opens a wall that's 0.15 mm from it, but not one that's a millimeter" with scenarios {
  plan = """
    grid 10 -4 10 4 4
    transmitter 0 0 20 1
    wall 5 -5 5 5 12
    wall 5.0001 -5 5.0001 5 10
    wall 5.001 -5 5.001 5 9
    opening 4.99995 -1 4.99995 1 2
    """
  expect_map(plan, "y/x,10\n4,49.00\n0,59.00\n-4,49.00\n")
}

test "a six-decimal joint doesn't take an opening off its wall" with scenarios {
  plan = "grid 0 4 5 4 1\ntransmitter 2.4 -2 20 1\nopening 2 0.857 2.8 1.2 2"
  map = "y/x,0,1,2,3,4,5\n4,58.00,58.00,68.00,68.00,58.00,58.00\n"
  expect_map("{plan}\n{each("wall 0 0 7 3 12", jointed_wall)}", map)
}

test "a door may span a joint whose two sides were rounded apart" with scenarios {
  plan = """
    grid 0 1 10 1 1
    transmitter 3 -1 20 1
    wall 0 0 3.2 0 12
    wall 9 0 3.2001 0.0001 12
    opening 2.25 0 4.25 0 2
    """
  row = "1,58.00,58.00,68.00,68.00,68.00,68.00,58.00,58.00,58.00,58.00,58.00"
  expect_map(plan, "y/x,0,1,2,3,4,5,6,7,8,9,10\n{row}\n")
}

// The report

test "the report counts each transmitter's spots" with scenarios {
  office = """
    grid 1 1 11 5 2
    noise -95
    loss-at-1m 40
    loss-per-decade 30
    transmitter 2 2 17 1
    transmitter 10 5 14 1
    wall 6 0 6 6 12
    wall 8 4 12 4 3
    wall 8 4 8 6 5
    """
  (plan, rows) = each(
    (office, "2,2,1,9,9,0,0,100.0\n10,5,1,9,4,0,5,44.4\nall,,,18,13,0,5,72.2\n"),
    (
      four_radios,
      "0,0,6,2,2,0,0,100.0\n20,0,1,9,5,3,1,55.5\n12.5,8,1,0,0,0,0,\n-15,0,11,0,0,0,0,\nall,,,11,7,3,1,63.6\n",
    ),
  )
  expect_output("--report", plan, report_header + rows)
}

test "the report takes openings into account" with scenarios {
  plan = """
    grid 1 1 11 5 2
    noise -90
    loss-at-1m 40
    loss-per-decade 30
    transmitter 2 2 20 1
    transmitter 10 4 20 1
    wall 6 0 6 6 20
    opening 6 1.5 6 3.5 1
    """
  rows = "2,2,1,9,7,0,2,77.7\n10,4,1,9,7,0,2,77.7\nall,,,18,14,0,4,77.7\n"
  expect_output("--report", plan, report_header + rows)
}

// Choosing channels

// The second and the fourth transmitters are on this channel.
fn corridor(channel: Int) -> Text {
  "# Four along a corridor, all on channel 1\r\ngrid 0 0 36 4 2\r\nnoise -92\r\n"
    + "loss-at-1m 46.5\r\nloss-per-decade 28\r\nusable 15\r\n\r\n"
    + "transmitter  3 1 14   1   # lobby, 1\r\n"
    + "transmitter 13 1 14   {channel}\r\n"
    + "transmitter 23.0 1 14\t1 fixed # the landlord's\r\n"
    + "transmitter 33 1 14   {channel}#store\r\n"
    + "wall 9 -1 9 5 4\r\nwall 27 -1 27 5 12"
}

test "the plan is printed again with the chosen channels" with scenarios {
  with_tool(() => {
    scenarios.write_file("corridor.plan", corridor(1))
    expect run_command("--channels 11,1,6 corridor.plan") == CommandResult { stdout: corridor(6) }
  })
}

test "choosing finds each channel among comments and any line endings" with scenarios {
  plan = "\u{feff}# transmitter 0 0 14 44\rgrid 0 0 30 4 2\rnoise -92\rloss-at-1m 46.5\n"
    + "loss-per-decade 28\r\ntransmitter 2 1 14 44 # not fixed\rtransmitter 11 3 14 44\r"
    + "transmitter 19 1 14 36\tfixed\rtransmitter 28 3 14 7"
  chosen = plan.replace("2 1 14 44", "2 1 14 40").replace("28 3 14 7", "28 3 14 48")
  expect_output("--channels 52,36,48,40,44", plan, chosen)
}

test "a plan that can't be bettered comes back as it was" with scenarios {
  expect_output("--channels 1,6,11 -", two_apart, two_apart)
}

test "with both options, the report is for the chosen channels" with scenarios {
  plan = """
    grid 0 0 30 10 5
    noise -92
    loss-at-1m 46.5
    loss-per-decade 28
    usable 12
    transmitter 2 3 14 3
    transmitter 14 8 14 6
    transmitter 27 2 14 6
    transmitter 16 -4 5 9 fixed
    wall 21 -1 21 11 10
    """
  rows = "2,3,1,7,7,0,0,100.0\n14,8,6,8,8,0,0,100.0\n27,2,1,6,6,0,0,100.0\n16,-4,9,0,0,0,0,\n"
  expect_output("--channels 1,6 --report", plan, "{report_header}{rows}all,,,21,21,0,0,100.0\n")
}

test "choosing takes openings into account, and keeps their lines" with scenarios {
  plan = """
    grid 1 1 17 5 2
    noise -90
    loss-at-1m 40
    loss-per-decade 30
    transmitter 3 3 20 1 fixed
    transmitter 9 3 20 1
    transmitter 15 3 20 6 fixed
    wall 6 0 6 6 30
    wall 12 0 12 6 15
    opening  6 1  6 5  0  # folding doors

    """
  expect_output("--channels 1,6", plan, plan.replace("9 3 20 1", "9 3 20 6"))
}

test "choosing refuses a plan with too many spots" with scenarios {
  plan = two_apart.replace("20 0 2", "100 100 0.01")
  message = "the plan's spots times transmitters come to over 20,000,000, "
    + "so use a larger step to choose channels"
  expect_mistake("--channels 1,6,11{each("", " --report")}", plan, message)
}
