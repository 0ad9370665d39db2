// These tests run the real main on a simulated machine.
import server/scenarios { CommandResult, run_command, start_command }

fn with_tool(scene: fn()) { scenarios.run(main, autostart: false, scene) }

test "prints each slot's angle" with scenarios {
  expected = """
    Slots (angles are in electrical turns)
    Slot  Angle
       1      0
       2    1/3
       3    2/3

    """
  with_tool(() => {
    expect run_command("--slots 3 --poles 2 --span 1 --layers 2")
      == CommandResult { stdout: expected }
  })
}

table Mistake    | arguments: Str                               | message: Str {
  no_slots       | "--slots 0 --poles 4 --span 1 --layers 2"    | "--slots: has to be from 1 to 2^48"
  odd_poles      | "--slots 36 --poles 3 --span 7 --layers 2"   | "--poles: has to be even, and at least 2"
  no_poles       | "--slots 36 --poles 0 --span 7 --layers 2"   | "--poles: has to be even, and at least 2"
  negative_poles | "--slots 36 --poles -4 --span 7 --layers 2"  | "--poles: has to be even, and at least 2"
  no_span        | "--slots 36 --poles 4 --span 0 --layers 2"   | "--span: has to be at least 1"
  long_span      | "--slots 36 --poles 4 --span 36 --layers 2"  | "--span has to be less than --slots"
  span_as_slots  | "--slots 36 --poles 4 --span 1-8 --layers 2" | "--span has to be an integer"
  no_layers      | "--slots 36 --poles 4 --span 7 --layers 0"   | "--layers: has to be 1 or 2"
  three_layers   | "--slots 36 --poles 4 --span 7 --layers 3"   | "--layers: has to be 1 or 2"
  missing_option | "--slots 36 --poles 4 --span 7"              | "--layers is needed"
}

test "a mistake in the command line is named, and exits with 2" with scenarios {
  mistake = each(Mistake.all)
  with_tool(() => {
    result = run_command(mistake.arguments)
    expect result.exit_code == 2 and result.stdout == ""
    expect result.stderr.contains(mistake.message)
  })
}

test "a reader that goes away ends the tool with 141" with scenarios {
  with_tool(() => {
    process = start_command("--slots 36 --poles 4 --span 7 --layers 2")
    process.close_output()
    expect process.wait_for_exit(1m) == 141
  })
}
