// These tests try the command line, by running the real main on a simulated machine. Those that
// compare a whole answer with a known one are in examples.tests.
import server/scenarios { CommandResult, run_command, start_command }
import ./stator { Stator }

pub fn with_tool(scene: fn()) { scenarios.run(main, autostart: false, scene) }

table Mistake    | arguments: Str                               | message: Str {
  no_slots       | "--slots 0 --poles 4 --span 1 --layers 2"    | "--slots: has to be from 1 to 2000"
  odd_poles      | "--slots 36 --poles 3 --span 7 --layers 2"   | "--poles: has to be even, and at least 2"
  no_poles       | "--slots 36 --poles 0 --span 7 --layers 2"   | "--poles: has to be even, and at least 2"
  negative_poles | "--slots 36 --poles -4 --span 7 --layers 2"  | "--poles: has to be even, and at least 2"
  no_span        | "--slots 36 --poles 4 --span 0 --layers 2"   | "--span: has to be at least 1"
  long_span      | "--slots 36 --poles 4 --span 36 --layers 2"  | "--span has to be less than --slots"
  span_as_slots  | "--slots 36 --poles 4 --span 1-8 --layers 2" | "--span has to be an integer"
  no_layers      | "--slots 36 --poles 4 --span 7 --layers 0"   | "--layers: has to be 1 or 2"
  three_layers   | "--slots 36 --poles 4 --span 7 --layers 3"   | "--layers: has to be 1 or 2"
  missing_option | "--slots 36 --poles 4 --span 7"              | "--layers is needed"
  missing_slots  | "--poles 4 --layers 2"                       | "--slots is needed"
  missing_poles  | "--slots 36 --layers 2"                      | "--poles is needed"
  span_one_slot  | "--slots 1 --poles 2 --span 1 --layers 2"    | "--span has to be less than --slots"
}

test "a mistake in the command line is named, and exits with 2" with scenarios {
  mistake = each(Mistake.all)
  with_tool(() => {
    result = run_command(mistake.arguments)
    expect result.exit_code == 2 and result.stdout == ""
    expect result.stderr.contains(mistake.message)
  })
}

const turns_range = "winding: --turns: has to be from 1 to 1000000 (see --help)\n"
const too_few_turns = "winding: --turns has to be at least slots x layers / 6, so that no coil is left empty (see --help)\n"

test "turns that aren't a whole number from 1 to 1000000 are a mistake, even for a refused core"
    with scenarios {
  core = each("--slots 36 --poles 4 --layers 2", "--slots 24 --poles 6 --span 4 --layers 2")
  with_tool(() => {
    for turns in ["0", "-12", "1000001", "9223372036854775807"] {
      expect run_command("{core} --turns {turns}")
        == CommandResult { exit_code: 2, stderr: turns_range }
    }

    for turns in ["12.5", "many", "9223372036854775808", ""] {
      result = run_command("{core} --turns {turns}")
      expect result.exit_code == 2 and result.stdout == "" and result.stderr.contains("--turns")
    }
  })
}

test "fewer turns than slots x layers / 6 are a mistake, and that isn't rounded down"
    with scenarios {
  (core, fewest, exit_code) = each(
    ("--slots 36 --poles 4 --span 7 --layers 2", 12, 0),
    ("--slots 36 --poles 4 --layers 1", 6, 0),
    ("--slots 24 --poles 6 --span 4 --layers 2", 8, 1),
    ("--slots 25 --poles 4 --layers 2", 9, 1),
    ("--slots 9 --poles 8 --span 1 --layers 1", 2, 1),
  )
  with_tool(() => {
    expect run_command("{core} --turns {fewest}").exit_code == exit_code
    expect run_command("{core} --turns {fewest - 1}")
      == CommandResult { exit_code: 2, stderr: too_few_turns }
  })
}

const slots_mistake = "winding: --slots: has to be from 1 to 2000 (see --help)\n"

test "more than 2000 slots is a mistake, whether or not the core could be balanced" with scenarios {
  arguments = each(
    "--slots 2001 --poles 4 --span 7 --layers 2",
    "--slots 2002 --poles 4 --span 7 --layers 1",
    "--slots 3600000000 --poles 4 --span 7 --layers 2",
    "--slots 281474976710655 --poles 2 --span 1 --layers 2",
  )
  with_tool(() => {
    expect run_command(arguments) == CommandResult { exit_code: 2, stderr: slots_mistake }
  })
}

test "only the last slot count that's given has to be within the limit" with scenarios {
  with_tool(() => {
    rest = "--poles 4 --span 7 --layers 2"
    expect run_command("--slots 3600 --slots 36 {rest}") == run_command("--slots 36 {rest}")
    expect run_command("--slots 36 --slots 3600 {rest}").stderr == slots_mistake
  })
}

fn expect_answered(slots: Int, poles: Int, span: Int, layers: Int) {
  with_tool(() => {
    result = run_command("--slots {slots} --poles {poles} --span {span} --layers {layers}")
    if slots is not 1..=2000 {
      expect result == CommandResult { exit_code: 2, stderr: slots_mistake }
    } else if poles >= 2 and poles % 2 == 0 and 1 <= span < slots and layers is 1 | 2 {
      is_refused = conditions.refusal(Stator { slots, poles, span, layers }) is not none
      verdict = if is_refused { "No balanced" } else { "Balanced" }
      expect result.exit_code == Int(is_refused) and result.stderr == ""
      expect result.stdout.starts_with(
        "{verdict} three-phase winding: {slots} slots, {poles} poles"
      )
    } else {
      expect result.exit_code == 2 and result.stdout == "" and result.stderr.lines().size == 1
    }
  })
}

// A request that runs on and on is caught here by the usual limit on a test's steps.
test "any four numbers get a winding, a refusal or a one-line mistake" (
  slots: Int,
  poles: Int,
  span: Int,
  layers: Int,
) with scenarios {
  expect_answered(slots, poles, span, layers)
}

test "so does any pole count, on a core that's near the limit on either side" (
  offset: i8,
  poles: PoleCount,
  reach: u16,
  layers: LayerCount,
) with scenarios {
  slots = 1998 + 3 * Int(offset)
  expect_answered(slots, poles, 1 + Int(reach) % (slots - 1), layers)
}

fn expect_answered_with_no_span(slots: Int, poles: Int, layers: Int) {
  with_tool(() => {
    result = run_command("--slots {slots} --poles {poles} --layers {layers}")
    if slots is 1..=2000 and poles >= 2 and poles % 2 == 0 and layers is 1 | 2 {
      has_span = any span in 1..slots {
        conditions.refusal(Stator { slots, poles, span, layers }) is none
      }

      opening = if has_span { "Spans for" } else { "No balanced three-phase winding:" }
      expect result.exit_code == Int(not has_span) and result.stderr == ""
      core = if slots == 1 { "1 slot" } else { "{slots} slots" }
      expect result.stdout.starts_with("{opening} {core}, {poles} poles, {layers} layer")
    } else {
      expect result.exit_code == 2 and result.stdout == "" and result.stderr.lines().size == 1
    }
  })
}

test "with no span, any three numbers get a choice, a refusal or a one-line mistake" (
  slots: Int,
  poles: Int,
  layers: Int,
) with scenarios {
  set_time_limit(120s)
  expect_answered_with_no_span(slots, poles, layers)
}

test "with no span, a core is only turned away if each of its spans would be" (
  size: u8,
  poles: PoleCount,
  layers: LayerCount,
) with scenarios {
  expect_answered_with_no_span(1 + Int(size), poles, layers)
}

test "a reader that goes away ends the tool with 141" with scenarios {
  with_tool(() => {
    process = start_command("--slots 36 --poles 4 --span 7 --layers 2")
    process.close_output()
    expect process.wait_for_exit(1m) == 141
  })
}
