// These tests run the real main on a simulated machine.
import server/scenarios { CommandResult, run_command, start_command }

fn with_tool(scene: fn()) { scenarios.run(main, autostart: false, scene) }

test "prints each slot's angle" with scenarios {
  expected = """
    Slots (angles are in electrical turns)
    Slot  Angle
       1      0
       2    1/3
       3    2/3

    """
  with_tool(() => {
    expect run_command("--slots 3 --poles 2 --span 1 --layers 2")
      == CommandResult { stdout: expected }
  })
}

fn expect_output(arguments: Str, exit_code: u8, lines: Str) {
  with_tool(() => {
    expect run_command(arguments) == CommandResult { exit_code, stdout: "{lines}\n" }
  })
}

test "refuses a core whose phases can't be a third of a turn apart" with scenarios {
  expect_output("--slots 24 --poles 6 --span 4 --layers 2", 1, """
    No balanced three-phase winding: 24 slots, 6 poles, span 4, 2 layers
    The slot count has to be divisible by 3 x gcd(slots, pole pairs).
    24 is not divisible by 3 x gcd(24, 3) = 9.
    The phases can't be a third of a turn apart, whatever the span or layers.
    """)
}

test "refuses one layer in an odd number of slots" with scenarios {
  expect_output("--slots 9 --poles 8 --span 1 --layers 1", 1, """
    No balanced three-phase winding: 9 slots, 8 poles, span 1, 1 layer
    For one layer, the slot count has to be divisible by 2.
    9 is not divisible by 2.
    A slot would be left empty, whatever the span. Try two layers.
    """)
}

test "refuses a span that can't pair the slots off" with scenarios {
  expect_output("--slots 36 --poles 4 --span 8 --layers 1", 1, """
    No balanced three-phase winding: 36 slots, 4 poles, span 8, 1 layer
    For one layer, the slot count has to be divisible by 2 x gcd(slots, span).
    36 is not divisible by 2 x gcd(36, 8) = 8.
    Coils of this span can't fill each slot just once. Try an odd span.
    """)
}

test "refuses a span of a whole electrical turn" with scenarios {
  expect_output("--slots 36 --poles 4 --span 18 --layers 2", 1, """
    No balanced three-phase winding: 36 slots, 4 poles, span 18, 2 layers
    Span x pole pairs must not be divisible by the slot count.
    18 x 2 is divisible by 36.
    The two sides of each coil would cancel each other. Try another span.
    """)
}

table Mistake    | arguments: Str                               | message: Str {
  no_slots       | "--slots 0 --poles 4 --span 1 --layers 2"    | "--slots: has to be from 1 to 2^48"
  odd_poles      | "--slots 36 --poles 3 --span 7 --layers 2"   | "--poles: has to be even, and at least 2"
  no_poles       | "--slots 36 --poles 0 --span 7 --layers 2"   | "--poles: has to be even, and at least 2"
  negative_poles | "--slots 36 --poles -4 --span 7 --layers 2"  | "--poles: has to be even, and at least 2"
  no_span        | "--slots 36 --poles 4 --span 0 --layers 2"   | "--span: has to be at least 1"
  long_span      | "--slots 36 --poles 4 --span 36 --layers 2"  | "--span has to be less than --slots"
  span_as_slots  | "--slots 36 --poles 4 --span 1-8 --layers 2" | "--span has to be an integer"
  no_layers      | "--slots 36 --poles 4 --span 7 --layers 0"   | "--layers: has to be 1 or 2"
  three_layers   | "--slots 36 --poles 4 --span 7 --layers 3"   | "--layers: has to be 1 or 2"
  missing_option | "--slots 36 --poles 4 --span 7"              | "--layers is needed"
}

test "a mistake in the command line is named, and exits with 2" with scenarios {
  mistake = each(Mistake.all)
  with_tool(() => {
    result = run_command(mistake.arguments)
    expect result.exit_code == 2 and result.stdout == ""
    expect result.stderr.contains(mistake.message)
  })
}

test "a reader that goes away ends the tool with 141" with scenarios {
  with_tool(() => {
    process = start_command("--slots 36 --poles 4 --span 7 --layers 2")
    process.close_output()
    expect process.wait_for_exit(1m) == 141
  })
}
