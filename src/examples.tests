// Requests whose answers are known, run through the real main on a simulated machine.
import server/scenarios { CommandResult, run_command }
import ./main { with_tool }

// Each of these files has all that one request should print.
const reports = embed "reports/"

fn expect_report(arguments: Str, file_name: Str) {
  (_, contents) = reports.first_where(((name, _)) => name == file_name) else panic("no such file")
  stdout = contents.utf8() else panic("a report is text")
  with_tool(() => {
    expect run_command(arguments) == CommandResult { exit_code: 0, stdout }
  })
}

fn expect_refusal(arguments: Str, lines: Str) {
  with_tool(() => {
    expect run_command(arguments) == CommandResult { exit_code: 1, stdout: "{lines}\n" }
  })
}

test "lays out two layers" with scenarios {
  expect_report("--slots 12 --poles 10 --span 1 --layers 2", "two_layers.txt")
}

test "lays out one layer" with scenarios {
  expect_report("--slots 12 --poles 4 --span 3 --layers 1", "one_layer.txt")
}

test "lists 1, 2 and 4 paths for two layers" with scenarios {
  expect_report("--slots 12 --poles 4 --span 3 --layers 2", "four_paths_in_two_layers.txt")
}

test "lists 1 and 3 paths, and not 2, for three coils a phase" with scenarios {
  expect_report("--slots 9 --poles 6 --span 1 --layers 2", "three_paths.txt")
}

test "lists 1, 2 and 4 paths for one layer" with scenarios {
  expect_report("--slots 24 --poles 4 --span 5 --layers 1", "four_paths_in_one_layer.txt")
}

test "doesn't offer 4 paths where coils of one voltage don't lie alike" with scenarios {
  expect_report("--slots 24 --poles 8 --span 2 --layers 1", "unevenly_spaced_coils.txt")
}

test "a span of three poles isn't shown as full pitch" with scenarios {
  with_tool(() => {
    expect run_command("--slots 36 --poles 12 --span 9 --layers 2").stdout.lines()[2]
      == "Span: slot 1 to slot 10, or 3/2 of an electrical turn (full pitch is 1/2)"
  })
}

test "lays out a span of three poles" with scenarios {
  expect_report("--slots 12 --poles 4 --span 9 --layers 2", "span_of_three_poles.txt")
}

test "a poor span is still used, and its figures show it" with scenarios {
  (arguments, line) = each(
    ("--slots 48 --poles 2 --span 1", "Winding factor: 0.063, with harmonics of 9.66%"),
    ("--slots 36 --poles 4 --span 1", "Winding factor: 0.167, with harmonics of 9.66%"),
    ("--slots 3 --poles 8 --span 1", "Winding factor: 0.866, with harmonics of over 999.99%"),
  )
  with_tool(() => {
    result = run_command("{arguments} --layers 2")
    expect result.exit_code == 0 and result.stdout.lines()[3] == line
  })
}

test "lays out the last slot count that's given" with scenarios {
  expect_report("--slots 3600 --slots 6 --poles 4 --span 1 --layers 2", "last_slot_count.txt")
}

test "refuses a core whose phases can't be a third of a turn apart" with scenarios {
  expect_refusal(
    "--slots 24 --poles 6 --span 4 --layers 2",
    """
      No balanced three-phase winding: 24 slots, 6 poles, span 4, 2 layers
      The slot count has to be divisible by 3 x gcd(slots, pole pairs).
      24 is not divisible by 3 x gcd(24, 3) = 9.
      The phases can't be a third of a turn apart, whatever the span or layers.
      """,
  )
}

test "refuses one layer in an odd number of slots" with scenarios {
  expect_refusal(
    "--slots 9 --poles 8 --span 1 --layers 1",
    """
      No balanced three-phase winding: 9 slots, 8 poles, span 1, 1 layer
      For one layer, the slot count has to be divisible by 2.
      9 is not divisible by 2.
      A slot would be left empty, whatever the span. Try two layers.
      """,
  )
}

test "refuses a span that can't pair the slots off" with scenarios {
  expect_refusal(
    "--slots 36 --poles 4 --span 8 --layers 1",
    """
      No balanced three-phase winding: 36 slots, 4 poles, span 8, 1 layer
      For one layer, the slot count has to be divisible by 2 x gcd(slots, span).
      36 is not divisible by 2 x gcd(36, 8) = 8.
      Coils of this span can't fill each slot just once. Try an odd span.
      """,
  )
}

test "refuses a span of a whole electrical turn" with scenarios {
  expect_refusal(
    "--slots 36 --poles 4 --span 18 --layers 2",
    """
      No balanced three-phase winding: 36 slots, 4 poles, span 18, 2 layers
      Span x pole pairs must not be divisible by the slot count.
      18 x 2 is divisible by 36.
      The two sides of each coil would cancel each other. Try another span.
      """,
  )
}

test "a core of 2000 slots is still answered" with scenarios {
  expect_refusal(
    "--slots 2000 --poles 4 --span 7 --layers 2",
    """
      No balanced three-phase winding: 2000 slots, 4 poles, span 7, 2 layers
      The slot count has to be divisible by 3 x gcd(slots, pole pairs).
      2000 is not divisible by 3 x gcd(2000, 2) = 6.
      The phases can't be a third of a turn apart, whatever the span or layers.
      """,
  )
}

test "with no span, compares those that aren't refused, and lays out the best" with scenarios {
  expect_report("--slots 18 --poles 4 --layers 1", "chosen_span.txt")
}

fn expect_choice(arguments: Str, span: Int, lines: Str) {
  with_tool(() => {
    typed = run_command("{arguments} --span {span}")
    expect run_command(arguments)
      == CommandResult { exit_code: 0, stdout: "{lines}\n\n{typed.stdout}" }
  })
}

test "chooses the lowest harmonics" with scenarios {
  expect_choice("--slots 36 --poles 4 --layers 2", 7, """
    Spans for 36 slots, 4 poles, 2 layers
    Span  Factor  Harmonics  Paths
       1   0.167      9.66%  1, 2, 4
       2   0.328      3.65%  1, 2, 4
       3   0.480      1.41%  1, 2, 4
       4   0.617      1.37%  1, 2, 4
       5   0.735      1.43%  1, 2, 4
       6   0.831      1.41%  1, 2, 4
       7   0.902      1.11%  1, 2, 4
       8   0.945      1.15%  1, 2, 4
       9   0.960      1.41%  1, 2, 4
    Chosen: span 7
    """)
}

test "passes over a weak span, though its harmonics are lower" with scenarios {
  expect_choice("--slots 15 --poles 8 --layers 2", 2, """
    Spans for 15 slots, 8 poles, 2 layers
    Span  Factor  Harmonics  Paths
       1   0.711     38.85%  1
       2   0.951     39.56%  1
    Chosen: span 2
    """)
}

test "chooses the highest factor where the harmonics are the same" with scenarios {
  expect_choice("--slots 12 --poles 4 --layers 2", 3, """
    Spans for 12 slots, 4 poles, 2 layers
    Span  Factor  Harmonics  Paths
       1   0.500      9.66%  1, 2, 4
       2   0.866      9.66%  1, 2, 4
       3   1.000      9.66%  1, 2, 4
    Chosen: span 3
    """)
}

test "chooses the shorter of two spans with the same figures" with scenarios {
  expect_choice("--slots 24 --poles 4 --layers 1", 5, """
    Spans for 24 slots, 4 poles, 1 layer
    Span  Factor  Harmonics  Paths
       1   0.259    104.63%  1, 2, 4
       2   0.483     76.30%  1, 2
       3   0.707      9.66%  1, 2, 4
       4   0.837     76.30%  1
       5   0.966      2.84%  1, 2, 4
       6   0.966      2.84%  1, 2
    Chosen: span 5
    """)
}

test "lines up harmonics that are over the limit" with scenarios {
  expect_choice("--slots 3 --poles 8 --layers 2", 1, """
    Spans for 3 slots, 8 poles, 2 layers
    Span  Factor     Harmonics  Paths
       1   0.866  over 999.99%  1
    Chosen: span 1
    """)
}

test "starts a coil in every odd slot where that lowers the harmonics" with scenarios {
  expect_report("--slots 18 --poles 8 --span 3 --layers 1", "odd_slots_layout.txt")
}

test "starts a coil in every odd slot where the usual layout's harmonics are over the limit"
    with scenarios {
  expect_report("--slots 18 --poles 10 --span 3 --layers 1", "odd_slots_under_the_limit.txt")
}

test "keeps a phase's coils side by side where the harmonics are the same" with scenarios {
  expect_report("--slots 18 --poles 2 --span 9 --layers 1", "usual_layout.txt")
}

test "rates and lays out a chosen span by the layout with the lower harmonics" with scenarios {
  expect_report("--slots 54 --poles 16 --layers 1", "chosen_span_in_odd_slots.txt")
}

test "goes on to longer spans until one has a factor of 0.850" with scenarios {
  expect_report("--slots 12 --poles 22 --layers 2", "longer_spans.txt")
}

test "leaves out the longer spans that would be refused" with scenarios {
  expect_report("--slots 30 --poles 16 --layers 1", "longer_spans_in_one_layer.txt")
}

test "refuses a core that no span can wind, with no span in the heading" with scenarios {
  expect_refusal(
    "--slots 9 --poles 4 --layers 1",
    """
      No balanced three-phase winding: 9 slots, 4 poles, 1 layer
      For one layer, the slot count has to be divisible by 2.
      9 is not divisible by 2.
      A slot would be left empty, whatever the span. Try two layers.
      """,
  )
}

test "refuses a core of one slot" with scenarios {
  expect_refusal(
    "--slots 1 --poles 2 --layers 2",
    """
      No balanced three-phase winding: 1 slot, 2 poles, 2 layers
      The slot count has to be divisible by 3 x gcd(slots, pole pairs).
      1 is not divisible by 3 x gcd(1, 1) = 3.
      The phases can't be a third of a turn apart, whatever the span or layers.
      """,
  )
}

test "no answer for the smallest cores has a plural after a count of 1" with scenarios {
  (slots, poles, layers) = (each(1..=6), each(2, 4), each(1, 2))
  with_tool(() => {
    for more in ["", " --span 1", " --turns 1", " --turns 2"] {
      output = run_command("--slots {slots} --poles {poles} --layers {layers}{more}").stdout
      for noun in ["slots", "poles", "layers", "coils", "turns", "paths", "times"] {
        expect not output.contains(" 1 {noun}")
      }
    }
  })
}

test "shares turns that divide evenly" with scenarios {
  expect_report("--slots 12 --poles 4 --span 3 --layers 2 --turns 200", "even_turns.txt")
}

test "gives the spare turn to the first coil" with scenarios {
  expect_report("--slots 18 --poles 4 --span 5 --layers 1 --turns 100", "one_spare_turn.txt")
}

test "spreads the spare turns out, with no span given" with scenarios {
  expect_report("--slots 15 --poles 8 --layers 2 --turns 103", "spare_turns_spread_out.txt")
}

test "keeps 2 paths where unequal coils make equal groups" with scenarios {
  expect_report(
    "--slots 12 --poles 10 --span 1 --layers 2 --turns 90",
    "unequal_coils_in_equal_groups.txt",
  )
}

test "leaves out paths whose groups would have unequal turns, and names them in the report"
    with scenarios {
  expect_report("--slots 12 --poles 4 --layers 2 --turns 202", "paths_ruled_out.txt")
}

test "names each number of paths that the turns rule out, fewest first" with scenarios {
  with_tool(() => {
    output = run_command("--slots 36 --poles 4 --span 7 --layers 2 --turns 301").stdout
    expect output.contains("""
      Paths  Groups
          1  A1-A12
          1  B1-B12
          1  C1-C12
      Ruled out by the turns of wire: 2, 4 (the number of paths has to divide 301)

      Slots
      """)
  })
}

test "says when a section repeats with other turns of wire" with scenarios {
  expect_report(
    "--slots 12 --poles 4 --span 3 --layers 2 --turns 201",
    "section_with_other_turns.txt",
  )
}

test "says when one layer's section repeats with other turns of wire" with scenarios {
  expect_report(
    "--slots 24 --poles 4 --span 5 --layers 1 --turns 101",
    "section_with_other_turns_in_one_layer.txt",
  )
}

test "takes as few turns as there are coils" with scenarios {
  expect_report("--slots 9 --poles 8 --span 1 --layers 2 --turns 3", "fewest_turns.txt")
}

test "widens the column for the most turns" with scenarios {
  expect_report("--slots 3 --poles 2 --span 1 --layers 2 --turns 1000000", "most_turns.txt")
}

test "a refusal doesn't mention the turns" with scenarios {
  expect_refusal(
    "--slots 24 --poles 6 --span 4 --layers 2 --turns 80",
    """
      No balanced three-phase winding: 24 slots, 6 poles, span 4, 2 layers
      The slot count has to be divisible by 3 x gcd(slots, pole pairs).
      24 is not divisible by 3 x gcd(24, 3) = 9.
      The phases can't be a third of a turn apart, whatever the span or layers.
      """,
  )
}
