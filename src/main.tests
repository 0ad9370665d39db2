// These tests try the command line, by running the real main on a simulated machine. Those that
// compare a whole answer with a known one are in examples.tests.
import server/scenarios { CommandResult, run_command, start_command }
import ./request { Core }
import ./samples { Draw }

pub fn with_tool(scene: fn()) { scenarios.run(main, autostart: false, scene) }

table Mistake     | message: Str {
  slots_range     | "--slots: has to be from 1 to 2000"
  slots_missing   | "--slots is needed"
  poles_range     | "--poles: has to be even, and at least 2"
  poles_missing   | "--poles is needed"
  span_too_short  | "--span: has to be at least 1"
  span_too_long   | "--span has to be less than --slots"
  span_not_whole  | "--span has to be an integer"
  layers_range    | "--layers: has to be 1 or 2"
  layers_missing  | "--layers is needed"
  turns_range     | "--turns: has to be from 1 to 1000000"
  turns_too_few   | "--turns has to be at least slots x layers / 6, so that no coil is left empty"
  turns_not_whole | "--turns has to be an integer"
  turns_overflow  | "--turns is out of range"
  turns_left_off  | "--turns needs a value after it: N"
}

fn expect_mistake(arguments: Str, mistake: Mistake) {
  with_tool(() => {
    expect run_command(arguments)
      == CommandResult { exit_code: 2, stderr: "winding: {mistake.message} (see --help)\n" }
  })
}

test "a mistake in the command line is named, and exits with 2" with scenarios {
  (arguments, mistake) = each(
    ("--slots 0 --poles 4 --span 1 --layers 2", Mistake.slots_range),
    ("--slots 36 --poles 3 --span 7 --layers 2", :poles_range),
    ("--slots 36 --poles 0 --span 7 --layers 2", :poles_range),
    ("--slots 36 --poles -4 --span 7 --layers 2", :poles_range),
    ("--slots 36 --poles 4 --span 0 --layers 2", :span_too_short),
    ("--slots 36 --poles 4 --span 36 --layers 2", :span_too_long),
    ("--slots 1 --poles 2 --span 1 --layers 2", :span_too_long),
    ("--slots 36 --poles 4 --span 1-8 --layers 2", :span_not_whole),
    ("--slots 36 --poles 4 --span 7 --layers 0", :layers_range),
    ("--slots 36 --poles 4 --span 7 --layers 3", :layers_range),
    ("--slots 36 --poles 4 --span 7", :layers_missing),
    ("--poles 4 --layers 2", :slots_missing),
    ("--slots 36 --layers 2", :poles_missing),
  )
  expect_mistake(arguments, mistake)
}

test "turns that aren't a whole number from 1 to 1000000 are a mistake, even for a refused core"
    with scenarios {
  core = each("--slots 36 --poles 4 --layers 2", "--slots 24 --poles 6 --span 4 --layers 2")
  (turns, mistake) = each(
    ("0", Mistake.turns_range),
    ("-12", :turns_range),
    ("1000001", :turns_range),
    ("9223372036854775807", :turns_range),
    ("9223372036854775808", :turns_overflow),
    ("12.5", :turns_not_whole),
    ("many", :turns_not_whole),
    ("", :turns_left_off),
  )
  expect_mistake("{core} --turns {turns}", mistake)
}

test "fewer turns than slots x layers / 6 are a mistake, and that isn't rounded down"
    with scenarios {
  (core, fewest, exit_code) = each(
    ("--slots 36 --poles 4 --span 7 --layers 2", 12, 0),
    ("--slots 36 --poles 4 --layers 1", 6, 0),
    ("--slots 24 --poles 6 --span 4 --layers 2", 8, 1),
    ("--slots 25 --poles 4 --layers 2", 9, 1),
    ("--slots 9 --poles 8 --span 1 --layers 1", 2, 1),
  )
  with_tool(() => {
    expect run_command("{core} --turns {fewest}").exit_code == exit_code
  })

  expect_mistake("{core} --turns {fewest - 1}", :turns_too_few)
}

test "more than 2000 slots is a mistake, whether or not the core could be balanced" with scenarios {
  arguments = each(
    "--slots 2001 --poles 4 --span 7 --layers 2",
    "--slots 2002 --poles 4 --span 7 --layers 1",
    "--slots 3600000000 --poles 4 --span 7 --layers 2",
    "--slots 281474976710655 --poles 2 --span 1 --layers 2",
  )
  expect_mistake(arguments, :slots_range)
}

test "only the last slot count that's given has to be within the limit" with scenarios {
  rest = "--poles 4 --span 7 --layers 2"
  with_tool(() => {
    expect run_command("--slots 3600 --slots 36 {rest}") == run_command("--slots 36 {rest}")
  })

  expect_mistake("--slots 36 --slots 3600 {rest}", :slots_range)
}

// Checks the exit code, and how the answer begins. A span of none is left out of the command line.
fn expect_answered(slots: Int, poles: Int, span: Int?, layers: Int) {
  span_option = span.map(given => " --span {given}") else ""
  arguments = "--slots {slots} --poles {poles}{span_option} --layers {layers}"
  if slots is not 1..=2000 {
    expect_mistake(arguments, :slots_range)
    return
  }

  with_tool(() => {
    result = run_command(arguments)
    is_span_allowed = span.map(given => 1 <= given < slots) else true
    if not (poles >= 2 and poles % 2 == 0 and is_span_allowed and layers is 1 | 2) {
      expect result.exit_code == 2 and result.stdout == "" and result.stderr.lines().size == 1
      return
    }

    is_refused = every tried in 1..slots {
      if span is none or span == tried {
        conditions.refusal(Core { slots, poles, layers }.with_span(tried)) is not none
      }
    }

    size = if slots == 1 { "1 slot" } else { "{slots} slots" }
    named_span = span.map(given => " span {given},") else ""
    expect result.exit_code == Int(is_refused) and result.stderr == ""
    expect result.stdout.starts_with(
      "{opening(is_refused, span is not none)} {size}, {poles} poles,{named_span} {layers} layer"
    )
  })
}

table opening(is_refused: Bool, has_span: Bool) -> Str {
  true  | _     => "No balanced three-phase winding:"
  false | true  => "Balanced three-phase winding:"
  false | false => "Spans for"
}

// A request that runs on and on is caught here by the usual limit on a test's steps.
test "any four numbers get a winding, a refusal or a one-line mistake" (
  slots: Int,
  poles: Int,
  span: Int,
  layers: Int,
) with scenarios {
  expect_answered(slots, poles, span, layers)
}

test "any pole count is answered, on a core that's near the slot limit on either side" (
  offset: i8,
  poles: PoleCount,
  draw: Draw,
) with scenarios {
  slots = 1998 + 3 * Int(offset)
  expect_answered(slots, poles, draw.span(slots), draw.layers)
}

test "with no span, any three numbers get a choice, a refusal or a one-line mistake" (
  slots: Int,
  poles: Int,
  layers: Int,
) with scenarios {
  set_time_limit(120s)
  expect_answered(slots, poles, none, layers)
}

test "with no span, a core is only turned away if each of its spans would be" (
  size: u8,
  poles: PoleCount,
  layers: LayerCount,
) with scenarios {
  expect_answered(1 + Int(size), poles, none, layers)
}

test "a reader that goes away ends the tool with 141" with scenarios {
  with_tool(() => {
    process = start_command("--slots 36 --poles 4 --span 7 --layers 2")
    process.close_output()
    expect process.wait_for_exit(1m) == 141
  })
}
