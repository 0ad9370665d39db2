// These tests run the real main on a simulated machine.
import server/scenarios { CommandResult, run_command, start_command }
import ./stator { Stator }

fn with_tool(scene: fn()) { scenarios.run(main, autostart: false, scene) }

fn expect_output(arguments: Str, exit_code: u8, lines: Str) {
  with_tool(() => {
    expect run_command(arguments) == CommandResult { exit_code, stdout: "{lines}\n" }
  })
}

test "lays out two layers" with scenarios {
  expect_output("--slots 12 --poles 10 --span 1 --layers 2", 0, """
    Balanced three-phase winding: 12 slots, 10 poles, span 1, 2 layers
    Coils: 12, with 4 in each phase
    Span: slot 1 to slot 2, or 5/12 of an electrical turn (full pitch is 1/2)
    Winding factor: 0.933, with harmonics of 96.83%
    Repeating section: 12 slots and 10 poles, once around the core

    Coils (current enters at the in slot, and leaves at the out slot)
    Coil  In slot  Out slot  Direction
    A1          1         2  forward
    A2          3         2  reverse
    A3          8         7  reverse
    A4          8         9  forward
    B1          9        10  forward
    B2         11        10  reverse
    B3          4         3  reverse
    B4          4         5  forward
    C1          5         6  forward
    C2          7         6  reverse
    C3         12        11  reverse
    C4         12         1  forward

    Parallel groups (a group's coils are in series, each one's out to the next one's in)
    Paths  Groups
        1  A1-A4
        1  B1-B4
        1  C1-C4
        2  A1-A2 | A3-A4
        2  B1-B2 | B3-B4
        2  C1-C2 | C3-C4

    Slots (angles are in electrical turns)
    Slot  Angle  Top     Bottom
       1      0  A1 in   C4 out
       2   5/12  A2 out  A1 out
       3    5/6  B3 out  A2 in
       4    1/4  B4 in   B3 in
       5    2/3  C1 in   B4 out
       6   1/12  C2 out  C1 out
       7    1/2  A3 out  C2 in
       8  11/12  A4 in   A3 in
       9    1/3  B1 in   A4 out
      10    3/4  B2 out  B1 out
      11    1/6  C3 out  B2 in
      12   7/12  C4 in   C3 in
    """)
}

test "lays out one layer" with scenarios {
  expect_output("--slots 12 --poles 4 --span 3 --layers 1", 0, """
    Balanced three-phase winding: 12 slots, 4 poles, span 3, 1 layer
    Coils: 6, with 2 in each phase
    Span: slot 1 to slot 4, or 1/2 of an electrical turn (full pitch is 1/2)
    Winding factor: 1.000, with harmonics of 9.66%
    Repeating section: 6 slots and 2 poles, 2 times around the core

    Coils (current enters at the in slot, and leaves at the out slot)
    Coil  In slot  Out slot  Direction
    A1          1         4  forward
    A2          7        10  forward
    B1          3         6  forward
    B2          9        12  forward
    C1          5         8  forward
    C2         11         2  forward

    Parallel groups (a group's coils are in series, each one's out to the next one's in)
    Paths  Groups
        1  A1-A2
        1  B1-B2
        1  C1-C2
        2  A1 | A2
        2  B1 | B2
        2  C1 | C2

    Slots (angles are in electrical turns)
    Slot  Angle  Coil
       1      0  A1 in
       2    1/6  C2 out
       3    1/3  B1 in
       4    1/2  A1 out
       5    2/3  C1 in
       6    5/6  B1 out
       7      0  A2 in
       8    1/6  C1 out
       9    1/3  B2 in
      10    1/2  A2 out
      11    2/3  C2 in
      12    5/6  B2 out
    """)
}

test "lists 1, 2 and 4 paths for two layers" with scenarios {
  expect_output("--slots 12 --poles 4 --span 3 --layers 2", 0, """
    Balanced three-phase winding: 12 slots, 4 poles, span 3, 2 layers
    Coils: 12, with 4 in each phase
    Span: slot 1 to slot 4, or 1/2 of an electrical turn (full pitch is 1/2)
    Winding factor: 1.000, with harmonics of 9.66%
    Repeating section: 6 slots and 2 poles, 2 times around the core

    Coils (current enters at the in slot, and leaves at the out slot)
    Coil  In slot  Out slot  Direction
    A1          1         4  forward
    A2          7         4  reverse
    A3          7        10  forward
    A4          1        10  reverse
    B1          3         6  forward
    B2          9         6  reverse
    B3          9        12  forward
    B4          3        12  reverse
    C1          5         8  forward
    C2         11         8  reverse
    C3         11         2  forward
    C4          5         2  reverse

    Parallel groups (a group's coils are in series, each one's out to the next one's in)
    Paths  Groups
        1  A1-A4
        1  B1-B4
        1  C1-C4
        2  A1-A2 | A3-A4
        2  B1-B2 | B3-B4
        2  C1-C2 | C3-C4
        4  A1 | A2 | A3 | A4
        4  B1 | B2 | B3 | B4
        4  C1 | C2 | C3 | C4

    Slots (angles are in electrical turns)
    Slot  Angle  Top     Bottom
       1      0  A1 in   A4 in
       2    1/6  C4 out  C3 out
       3    1/3  B1 in   B4 in
       4    1/2  A2 out  A1 out
       5    2/3  C1 in   C4 in
       6    5/6  B2 out  B1 out
       7      0  A3 in   A2 in
       8    1/6  C2 out  C1 out
       9    1/3  B3 in   B2 in
      10    1/2  A4 out  A3 out
      11    2/3  C3 in   C2 in
      12    5/6  B4 out  B3 out
    """)
}

test "lists 1 and 3 paths, and not 2, for three coils a phase" with scenarios {
  expect_output("--slots 9 --poles 6 --span 1 --layers 2", 0, """
    Balanced three-phase winding: 9 slots, 6 poles, span 1, 2 layers
    Coils: 9, with 3 in each phase
    Span: slot 1 to slot 2, or 1/3 of an electrical turn (full pitch is 1/2)
    Winding factor: 0.866, with harmonics of 46.22%
    Repeating section: 3 slots and 2 poles, 3 times around the core

    Coils (current enters at the in slot, and leaves at the out slot)
    Coil  In slot  Out slot  Direction
    A1          1         2  forward
    A2          4         5  forward
    A3          7         8  forward
    B1          2         3  forward
    B2          5         6  forward
    B3          8         9  forward
    C1          3         4  forward
    C2          6         7  forward
    C3          9         1  forward

    Parallel groups (a group's coils are in series, each one's out to the next one's in)
    Paths  Groups
        1  A1-A3
        1  B1-B3
        1  C1-C3
        3  A1 | A2 | A3
        3  B1 | B2 | B3
        3  C1 | C2 | C3

    Slots (angles are in electrical turns)
    Slot  Angle  Top    Bottom
       1      0  A1 in  C3 out
       2    1/3  B1 in  A1 out
       3    2/3  C1 in  B1 out
       4      0  A2 in  C1 out
       5    1/3  B2 in  A2 out
       6    2/3  C2 in  B2 out
       7      0  A3 in  C2 out
       8    1/3  B3 in  A3 out
       9    2/3  C3 in  B3 out
    """)
}

test "lists 1, 2 and 4 paths for one layer" with scenarios {
  expect_output("--slots 24 --poles 4 --span 5 --layers 1", 0, """
    Balanced three-phase winding: 24 slots, 4 poles, span 5, 1 layer
    Coils: 12, with 4 in each phase
    Span: slot 1 to slot 6, or 5/12 of an electrical turn (full pitch is 1/2)
    Winding factor: 0.966, with harmonics of 2.84%
    Repeating section: 12 slots and 2 poles, 2 times around the core

    Coils (current enters at the in slot, and leaves at the out slot)
    Coil  In slot  Out slot  Direction
    A1          1         6  forward
    A2         12         7  reverse
    A3         13        18  forward
    A4         24        19  reverse
    B1          5        10  forward
    B2         16        11  reverse
    B3         17        22  forward
    B4          4        23  reverse
    C1          9        14  forward
    C2         20        15  reverse
    C3         21         2  forward
    C4          8         3  reverse

    Parallel groups (a group's coils are in series, each one's out to the next one's in)
    Paths  Groups
        1  A1-A4
        1  B1-B4
        1  C1-C4
        2  A1-A2 | A3-A4
        2  B1-B2 | B3-B4
        2  C1-C2 | C3-C4
        4  A1 | A2 | A3 | A4
        4  B1 | B2 | B3 | B4
        4  C1 | C2 | C3 | C4

    Slots (angles are in electrical turns)
    Slot  Angle  Coil
       1      0  A1 in
       2   1/12  C3 out
       3    1/6  C4 out
       4    1/4  B4 in
       5    1/3  B1 in
       6   5/12  A1 out
       7    1/2  A2 out
       8   7/12  C4 in
       9    2/3  C1 in
      10    3/4  B1 out
      11    5/6  B2 out
      12  11/12  A2 in
      13      0  A3 in
      14   1/12  C1 out
      15    1/6  C2 out
      16    1/4  B2 in
      17    1/3  B3 in
      18   5/12  A3 out
      19    1/2  A4 out
      20   7/12  C2 in
      21    2/3  C3 in
      22    3/4  B3 out
      23    5/6  B4 out
      24  11/12  A4 in
    """)
}

test "a span of three poles isn't shown as full pitch" with scenarios {
  with_tool(() => {
    expect run_command("--slots 36 --poles 12 --span 9 --layers 2").stdout.lines()[2]
      == "Span: slot 1 to slot 10, or 3/2 of an electrical turn (full pitch is 1/2)"
  })
}

test "a poor span is still used, and its figures show it" with scenarios {
  (arguments, line) = each(
    ("--slots 48 --poles 2 --span 1", "Winding factor: 0.063, with harmonics of 9.66%"),
    ("--slots 36 --poles 4 --span 1", "Winding factor: 0.167, with harmonics of 9.66%"),
    ("--slots 3 --poles 8 --span 1", "Winding factor: 0.866, with harmonics of over 999.99%"),
  )
  with_tool(() => {
    result = run_command("{arguments} --layers 2")
    expect result.exit_code == 0 and result.stdout.lines()[3] == line
  })
}

test "refuses a core whose phases can't be a third of a turn apart" with scenarios {
  expect_output("--slots 24 --poles 6 --span 4 --layers 2", 1, """
    No balanced three-phase winding: 24 slots, 6 poles, span 4, 2 layers
    The slot count has to be divisible by 3 x gcd(slots, pole pairs).
    24 is not divisible by 3 x gcd(24, 3) = 9.
    The phases can't be a third of a turn apart, whatever the span or layers.
    """)
}

test "refuses one layer in an odd number of slots" with scenarios {
  expect_output("--slots 9 --poles 8 --span 1 --layers 1", 1, """
    No balanced three-phase winding: 9 slots, 8 poles, span 1, 1 layer
    For one layer, the slot count has to be divisible by 2.
    9 is not divisible by 2.
    A slot would be left empty, whatever the span. Try two layers.
    """)
}

test "refuses a span that can't pair the slots off" with scenarios {
  expect_output("--slots 36 --poles 4 --span 8 --layers 1", 1, """
    No balanced three-phase winding: 36 slots, 4 poles, span 8, 1 layer
    For one layer, the slot count has to be divisible by 2 x gcd(slots, span).
    36 is not divisible by 2 x gcd(36, 8) = 8.
    Coils of this span can't fill each slot just once. Try an odd span.
    """)
}

test "refuses a span of a whole electrical turn" with scenarios {
  expect_output("--slots 36 --poles 4 --span 18 --layers 2", 1, """
    No balanced three-phase winding: 36 slots, 4 poles, span 18, 2 layers
    Span x pole pairs must not be divisible by the slot count.
    18 x 2 is divisible by 36.
    The two sides of each coil would cancel each other. Try another span.
    """)
}

test "with no span, compares those that aren't refused, and lays out the best" with scenarios {
  expect_output("--slots 18 --poles 4 --layers 1", 0, """
    Spans for 18 slots, 4 poles, 1 layer
    Span  Factor  Harmonics  Paths
       1   0.328    126.14%  1
       3   0.831     17.57%  1
       5   0.945     18.20%  1
    Chosen: span 5

    Balanced three-phase winding: 18 slots, 4 poles, span 5, 1 layer
    Coils: 9, with 3 in each phase
    Span: slot 1 to slot 6, or 5/9 of an electrical turn (full pitch is 1/2)
    Winding factor: 0.945, with harmonics of 18.20%
    Repeating section: 18 slots and 4 poles, once around the core

    Coils (current enters at the in slot, and leaves at the out slot)
    Coil  In slot  Out slot  Direction
    A1          1         6  forward
    A2         10         5  reverse
    A3          9        14  forward
    B1         13        18  forward
    B2          4        17  reverse
    B3          3         8  forward
    C1          7        12  forward
    C2         16        11  reverse
    C3         15         2  forward

    Parallel groups (a group's coils are in series, each one's out to the next one's in)
    Paths  Groups
        1  A1-A3
        1  B1-B3
        1  C1-C3

    Slots (angles are in electrical turns)
    Slot  Angle  Coil
       1      0  A1 in
       2    1/9  C3 out
       3    2/9  B3 in
       4    1/3  B2 in
       5    4/9  A2 out
       6    5/9  A1 out
       7    2/3  C1 in
       8    7/9  B3 out
       9    8/9  A3 in
      10      0  A2 in
      11    1/9  C2 out
      12    2/9  C1 out
      13    1/3  B1 in
      14    4/9  A3 out
      15    5/9  C3 in
      16    2/3  C2 in
      17    7/9  B2 out
      18    8/9  B1 out
    """)
}

fn expect_choice(arguments: Str, span: Int, lines: Str) {
  with_tool(() => {
    typed = run_command("{arguments} --span {span}")
    expect run_command(arguments)
      == CommandResult { exit_code: 0, stdout: "{lines}\n\n{typed.stdout}" }
  })
}

test "chooses the lowest harmonics" with scenarios {
  expect_choice("--slots 36 --poles 4 --layers 2", 7, """
    Spans for 36 slots, 4 poles, 2 layers
    Span  Factor  Harmonics  Paths
       1   0.167      9.66%  1, 2, 4
       2   0.328      3.65%  1, 2, 4
       3   0.480      1.41%  1, 2, 4
       4   0.617      1.37%  1, 2, 4
       5   0.735      1.43%  1, 2, 4
       6   0.831      1.41%  1, 2, 4
       7   0.902      1.11%  1, 2, 4
       8   0.945      1.15%  1, 2, 4
       9   0.960      1.41%  1, 2, 4
    Chosen: span 7
    """)
}

test "passes over a weak span, though its harmonics are lower" with scenarios {
  expect_choice("--slots 15 --poles 8 --layers 2", 2, """
    Spans for 15 slots, 8 poles, 2 layers
    Span  Factor  Harmonics  Paths
       1   0.711     38.85%  1
       2   0.951     39.56%  1
    Chosen: span 2
    """)
}

test "chooses the highest factor where the harmonics are the same" with scenarios {
  expect_choice("--slots 12 --poles 4 --layers 2", 3, """
    Spans for 12 slots, 4 poles, 2 layers
    Span  Factor  Harmonics  Paths
       1   0.500      9.66%  1, 2, 4
       2   0.866      9.66%  1, 2, 4
       3   1.000      9.66%  1, 2, 4
    Chosen: span 3
    """)
}

test "chooses the shorter of two spans with the same figures" with scenarios {
  expect_choice("--slots 24 --poles 4 --layers 1", 5, """
    Spans for 24 slots, 4 poles, 1 layer
    Span  Factor  Harmonics  Paths
       1   0.259    104.63%  1, 2, 4
       2   0.483     76.30%  1, 2
       3   0.707      9.66%  1, 2, 4
       4   0.837     76.30%  1
       5   0.966      2.84%  1, 2, 4
       6   0.966      2.84%  1, 2
    Chosen: span 5
    """)
}

test "lines up harmonics that are over the limit" with scenarios {
  expect_choice("--slots 3 --poles 8 --layers 2", 1, """
    Spans for 3 slots, 8 poles, 2 layers
    Span  Factor     Harmonics  Paths
       1   0.866  over 999.99%  1
    Chosen: span 1
    """)
}

test "starts a coil in every odd slot where that lowers the harmonics" with scenarios {
  expect_output("--slots 18 --poles 8 --span 3 --layers 1", 0, """
    Balanced three-phase winding: 18 slots, 8 poles, span 3, 1 layer
    Coils: 9, with 3 in each phase
    Span: slot 1 to slot 4, or 2/3 of an electrical turn (full pitch is 1/2)
    Winding factor: 0.831, with harmonics of 88.12%
    Repeating section: 18 slots and 8 poles, once around the core

    Coils (current enters at the in slot, and leaves at the out slot)
    Coil  In slot  Out slot  Direction
    A1          1         4  forward
    A2          6         3  reverse
    A3          5         8  forward
    B1          7        10  forward
    B2         12         9  reverse
    B3         11        14  forward
    C1         13        16  forward
    C2         18        15  reverse
    C3         17         2  forward

    Parallel groups (a group's coils are in series, each one's out to the next one's in)
    Paths  Groups
        1  A1-A3
        1  B1-B3
        1  C1-C3

    Slots (angles are in electrical turns)
    Slot  Angle  Coil
       1      0  A1 in
       2    2/9  C3 out
       3    4/9  A2 out
       4    2/3  A1 out
       5    8/9  A3 in
       6    1/9  A2 in
       7    1/3  B1 in
       8    5/9  A3 out
       9    7/9  B2 out
      10      0  B1 out
      11    2/9  B3 in
      12    4/9  B2 in
      13    2/3  C1 in
      14    8/9  B3 out
      15    1/9  C2 out
      16    1/3  C1 out
      17    5/9  C3 in
      18    7/9  C2 in
    """)
}

test "keeps a phase's coils side by side where the harmonics are the same" with scenarios {
  expect_output("--slots 18 --poles 2 --span 9 --layers 1", 0, """
    Balanced three-phase winding: 18 slots, 2 poles, span 9, 1 layer
    Coils: 9, with 3 in each phase
    Span: slot 1 to slot 10, or 1/2 of an electrical turn (full pitch is 1/2)
    Winding factor: 0.960, with harmonics of 1.41%
    Repeating section: 18 slots and 2 poles, once around the core

    Coils (current enters at the in slot, and leaves at the out slot)
    Coil  In slot  Out slot  Direction
    A1          1        10  forward
    A2          2        11  forward
    A3          3        12  forward
    B1          7        16  forward
    B2          8        17  forward
    B3          9        18  forward
    C1         13         4  forward
    C2         14         5  forward
    C3         15         6  forward

    Parallel groups (a group's coils are in series, each one's out to the next one's in)
    Paths  Groups
        1  A1-A3
        1  B1-B3
        1  C1-C3

    Slots (angles are in electrical turns)
    Slot  Angle  Coil
       1      0  A1 in
       2   1/18  A2 in
       3    1/9  A3 in
       4    1/6  C1 out
       5    2/9  C2 out
       6   5/18  C3 out
       7    1/3  B1 in
       8   7/18  B2 in
       9    4/9  B3 in
      10    1/2  A1 out
      11    5/9  A2 out
      12  11/18  A3 out
      13    2/3  C1 in
      14  13/18  C2 in
      15    7/9  C3 in
      16    5/6  B1 out
      17    8/9  B2 out
      18  17/18  B3 out
    """)
}

test "rates and lays out a chosen span with the lower harmonics too" with scenarios {
  expect_output("--slots 54 --poles 16 --layers 1", 0, """
    Spans for 54 slots, 16 poles, 1 layer
    Span  Factor  Harmonics  Paths
       1   0.429    135.61%  1
       3   0.941     19.61%  1
    Chosen: span 3

    Balanced three-phase winding: 54 slots, 16 poles, span 3, 1 layer
    Coils: 27, with 9 in each phase
    Span: slot 1 to slot 4, or 4/9 of an electrical turn (full pitch is 1/2)
    Winding factor: 0.941, with harmonics of 19.61%
    Repeating section: 54 slots and 16 poles, once around the core

    Coils (current enters at the in slot, and leaves at the out slot)
    Coil  In slot  Out slot  Direction
    A1          1         4  forward
    A2         14        11  reverse
    A3         15        18  forward
    A4         21        24  forward
    A5         28        25  reverse
    A6         34        31  reverse
    A7         35        38  forward
    A8         41        44  forward
    A9         48        45  reverse
    B1         37        40  forward
    B2         50        47  reverse
    B3         51        54  forward
    B4          3         6  forward
    B5         10         7  reverse
    B6         16        13  reverse
    B7         17        20  forward
    B8         23        26  forward
    B9         30        27  reverse
    C1         19        22  forward
    C2         32        29  reverse
    C3         33        36  forward
    C4         39        42  forward
    C5         46        43  reverse
    C6         52        49  reverse
    C7         53         2  forward
    C8          5         8  forward
    C9         12         9  reverse

    Parallel groups (a group's coils are in series, each one's out to the next one's in)
    Paths  Groups
        1  A1-A9
        1  B1-B9
        1  C1-C9

    Slots (angles are in electrical turns)
    Slot  Angle  Coil
       1      0  A1 in
       2   4/27  C7 out
       3   8/27  B4 in
       4    4/9  A1 out
       5  16/27  C8 in
       6  20/27  B4 out
       7    8/9  B5 out
       8   1/27  C8 out
       9   5/27  C9 out
      10    1/3  B5 in
      11  13/27  A2 out
      12  17/27  C9 in
      13    7/9  B6 out
      14  25/27  A2 in
      15   2/27  A3 in
      16    2/9  B6 in
      17  10/27  B7 in
      18  14/27  A3 out
      19    2/3  C1 in
      20  22/27  B7 out
      21  26/27  A4 in
      22    1/9  C1 out
      23   7/27  B8 in
      24  11/27  A4 out
      25    5/9  A5 out
      26  19/27  B8 out
      27  23/27  B9 out
      28      0  A5 in
      29   4/27  C2 out
      30   8/27  B9 in
      31    4/9  A6 out
      32  16/27  C2 in
      33  20/27  C3 in
      34    8/9  A6 in
      35   1/27  A7 in
      36   5/27  C3 out
      37    1/3  B1 in
      38  13/27  A7 out
      39  17/27  C4 in
      40    7/9  B1 out
      41  25/27  A8 in
      42   2/27  C4 out
      43    2/9  C5 out
      44  10/27  A8 out
      45  14/27  A9 out
      46    2/3  C5 in
      47  22/27  B2 out
      48  26/27  A9 in
      49    1/9  C6 out
      50   7/27  B2 in
      51  11/27  B3 in
      52    5/9  C6 in
      53  19/27  C7 in
      54  23/27  B3 out
    """)
}

test "goes on to longer spans until one has a factor of 0.850" with scenarios {
  expect_output("--slots 12 --poles 22 --layers 2", 0, """
    Spans for 12 slots, 22 poles, 2 layers
    Span  Factor     Harmonics  Paths
       1   0.250  over 999.99%  1, 2
       2   0.483  over 999.99%  1, 2
       3   0.683  over 999.99%  1, 2
       4   0.837  over 999.99%  1, 2
       5   0.933  over 999.99%  1, 2
    Chosen: span 5

    Balanced three-phase winding: 12 slots, 22 poles, span 5, 2 layers
    Coils: 12, with 4 in each phase
    Span: slot 1 to slot 6, or 55/12 of an electrical turn (full pitch is 1/2)
    Winding factor: 0.933, with harmonics of over 999.99%
    Repeating section: 12 slots and 22 poles, once around the core

    Coils (current enters at the in slot, and leaves at the out slot)
    Coil  In slot  Out slot  Direction
    A1          1         6  forward
    A2          2         7  forward
    A3         12         7  reverse
    A4          1         8  reverse
    B1          9         2  forward
    B2         10         3  forward
    B3          8         3  reverse
    B4          9         4  reverse
    C1          5        10  forward
    C2          6        11  forward
    C3          4        11  reverse
    C4          5        12  reverse

    Parallel groups (a group's coils are in series, each one's out to the next one's in)
    Paths  Groups
        1  A1-A4
        1  B1-B4
        1  C1-C4
        2  A1-A2 | A3-A4
        2  B1-B2 | B3-B4
        2  C1-C2 | C3-C4

    Slots (angles are in electrical turns)
    Slot  Angle  Top     Bottom
       1      0  A1 in   A4 in
       2  11/12  A2 in   B1 out
       3    5/6  B3 out  B2 out
       4    3/4  B4 out  C3 in
       5    2/3  C1 in   C4 in
       6   7/12  C2 in   A1 out
       7    1/2  A3 out  A2 out
       8   5/12  A4 out  B3 in
       9    1/3  B1 in   B4 in
      10    1/4  B2 in   C1 out
      11    1/6  C3 out  C2 out
      12   1/12  C4 out  A3 in
    """)
}

test "still leaves out those longer spans that would be refused" with scenarios {
  expect_output("--slots 30 --poles 16 --layers 1", 0, """
    Spans for 30 slots, 16 poles, 1 layer
    Span  Factor     Harmonics  Paths
       1   0.711       177.71%  1
       3   0.562       432.70%  1
       5   0.829       145.39%  1
       7   0.389  over 999.99%  1
       9   0.910       137.38%  1
    Chosen: span 9

    Balanced three-phase winding: 30 slots, 16 poles, span 9, 1 layer
    Coils: 15, with 5 in each phase
    Span: slot 1 to slot 10, or 12/5 of an electrical turn (full pitch is 1/2)
    Winding factor: 0.910, with harmonics of 137.38%
    Repeating section: 30 slots and 16 poles, once around the core

    Coils (current enters at the in slot, and leaves at the out slot)
    Coil  In slot  Out slot  Direction
    A1          1        10  forward
    A2         12         3  reverse
    A3          5        14  forward
    A4         16         7  reverse
    A5          9        18  forward
    B1         21        30  forward
    B2          2        23  reverse
    B3         25         4  forward
    B4          6        27  reverse
    B5         29         8  forward
    C1         11        20  forward
    C2         22        13  reverse
    C3         15        24  forward
    C4         26        17  reverse
    C5         19        28  forward

    Parallel groups (a group's coils are in series, each one's out to the next one's in)
    Paths  Groups
        1  A1-A5
        1  B1-B5
        1  C1-C5

    Slots (angles are in electrical turns)
    Slot  Angle  Coil
       1      0  A1 in
       2   4/15  B2 in
       3   8/15  A2 out
       4    4/5  B3 out
       5   1/15  A3 in
       6    1/3  B4 in
       7    3/5  A4 out
       8  13/15  B5 out
       9   2/15  A5 in
      10    2/5  A1 out
      11    2/3  C1 in
      12  14/15  A2 in
      13    1/5  C2 out
      14   7/15  A3 out
      15  11/15  C3 in
      16      0  A4 in
      17   4/15  C4 out
      18   8/15  A5 out
      19    4/5  C5 in
      20   1/15  C1 out
      21    1/3  B1 in
      22    3/5  C2 in
      23  13/15  B2 out
      24   2/15  C3 out
      25    2/5  B3 in
      26    2/3  C4 in
      27  14/15  B4 out
      28    1/5  C5 out
      29   7/15  B5 in
      30  11/15  B1 out
    """)
}

test "refuses a core that no span can wind, with no span in the heading" with scenarios {
  expect_output("--slots 9 --poles 4 --layers 1", 1, """
    No balanced three-phase winding: 9 slots, 4 poles, 1 layer
    For one layer, the slot count has to be divisible by 2.
    9 is not divisible by 2.
    A slot would be left empty, whatever the span. Try two layers.
    """)
}

test "refuses a core of one slot" with scenarios {
  expect_output("--slots 1 --poles 2 --layers 2", 1, """
    No balanced three-phase winding: 1 slot, 2 poles, 2 layers
    The slot count has to be divisible by 3 x gcd(slots, pole pairs).
    1 is not divisible by 3 x gcd(1, 1) = 3.
    The phases can't be a third of a turn apart, whatever the span or layers.
    """)
}

test "no answer for the smallest cores has a plural after a count of 1" with scenarios {
  (slots, poles, layers) = (each(1..=6), each(2, 4), each(1, 2))
  with_tool(() => {
    for more in ["", " --span 1", " --turns 1", " --turns 2"] {
      output = run_command("--slots {slots} --poles {poles} --layers {layers}{more}").stdout
      for noun in ["slots", "poles", "layers", "coils", "turns", "paths", "times"] {
        expect not output.contains(" 1 {noun}")
      }
    }
  })
}

test "shares turns that divide evenly" with scenarios {
  expect_output("--slots 12 --poles 4 --span 3 --layers 2 --turns 200", 0, """
    Balanced three-phase winding: 12 slots, 4 poles, span 3, 2 layers
    Coils: 12, with 4 in each phase
    Turns of wire: 200 in each phase, with 50 in each coil
    Span: slot 1 to slot 4, or 1/2 of an electrical turn (full pitch is 1/2)
    Winding factor: 1.000, with harmonics of 9.66%
    Repeating section: 6 slots and 2 poles, 2 times around the core

    Coils (current enters at the in slot, and leaves at the out slot)
    Coil  In slot  Out slot  Direction  Turns
    A1          1         4  forward       50
    A2          7         4  reverse       50
    A3          7        10  forward       50
    A4          1        10  reverse       50
    B1          3         6  forward       50
    B2          9         6  reverse       50
    B3          9        12  forward       50
    B4          3        12  reverse       50
    C1          5         8  forward       50
    C2         11         8  reverse       50
    C3         11         2  forward       50
    C4          5         2  reverse       50

    Parallel groups (a group's coils are in series, each one's out to the next one's in)
    Paths  Groups
        1  A1-A4
        1  B1-B4
        1  C1-C4
        2  A1-A2 | A3-A4
        2  B1-B2 | B3-B4
        2  C1-C2 | C3-C4
        4  A1 | A2 | A3 | A4
        4  B1 | B2 | B3 | B4
        4  C1 | C2 | C3 | C4

    Slots (angles are in electrical turns)
    Slot  Angle  Top     Bottom
       1      0  A1 in   A4 in
       2    1/6  C4 out  C3 out
       3    1/3  B1 in   B4 in
       4    1/2  A2 out  A1 out
       5    2/3  C1 in   C4 in
       6    5/6  B2 out  B1 out
       7      0  A3 in   A2 in
       8    1/6  C2 out  C1 out
       9    1/3  B3 in   B2 in
      10    1/2  A4 out  A3 out
      11    2/3  C3 in   C2 in
      12    5/6  B4 out  B3 out
    """)
}

test "gives the spare turn to the first coil" with scenarios {
  expect_output("--slots 18 --poles 4 --span 5 --layers 1 --turns 100", 0, """
    Balanced three-phase winding: 18 slots, 4 poles, span 5, 1 layer
    Coils: 9, with 3 in each phase
    Turns of wire: 100 in each phase, with 33 or 34 in each coil
    Span: slot 1 to slot 6, or 5/9 of an electrical turn (full pitch is 1/2)
    Winding factor: 0.945, with harmonics of 18.20%
    Repeating section: 18 slots and 4 poles, once around the core

    Coils (current enters at the in slot, and leaves at the out slot)
    Coil  In slot  Out slot  Direction  Turns
    A1          1         6  forward       34
    A2         10         5  reverse       33
    A3          9        14  forward       33
    B1         13        18  forward       34
    B2          4        17  reverse       33
    B3          3         8  forward       33
    C1          7        12  forward       34
    C2         16        11  reverse       33
    C3         15         2  forward       33

    Parallel groups (a group's coils are in series, each one's out to the next one's in)
    Paths  Groups
        1  A1-A3
        1  B1-B3
        1  C1-C3

    Slots (angles are in electrical turns)
    Slot  Angle  Coil
       1      0  A1 in
       2    1/9  C3 out
       3    2/9  B3 in
       4    1/3  B2 in
       5    4/9  A2 out
       6    5/9  A1 out
       7    2/3  C1 in
       8    7/9  B3 out
       9    8/9  A3 in
      10      0  A2 in
      11    1/9  C2 out
      12    2/9  C1 out
      13    1/3  B1 in
      14    4/9  A3 out
      15    5/9  C3 in
      16    2/3  C2 in
      17    7/9  B2 out
      18    8/9  B1 out
    """)
}

test "spreads the spare turns out, with no span given" with scenarios {
  expect_output("--slots 15 --poles 8 --layers 2 --turns 103", 0, """
    Spans for 15 slots, 8 poles, 2 layers
    Span  Factor  Harmonics  Paths
       1   0.711     38.85%  1
       2   0.951     39.56%  1
    Chosen: span 2

    Balanced three-phase winding: 15 slots, 8 poles, span 2, 2 layers
    Coils: 15, with 5 in each phase
    Turns of wire: 103 in each phase, with 20 or 21 in each coil
    Span: slot 1 to slot 3, or 8/15 of an electrical turn (full pitch is 1/2)
    Winding factor: 0.951, with harmonics of 39.56%
    Repeating section: 15 slots and 8 poles, once around the core

    Coils (current enters at the in slot, and leaves at the out slot)
    Coil  In slot  Out slot  Direction  Turns
    A1          1         3  forward       21
    A2          5         3  reverse       21
    A3          5         7  forward       20
    A4          9         7  reverse       21
    A5          9        11  forward       20
    B1          6         8  forward       21
    B2         10         8  reverse       21
    B3         10        12  forward       20
    B4         14        12  reverse       21
    B5         14         1  forward       20
    C1         11        13  forward       21
    C2         15        13  reverse       21
    C3         15         2  forward       20
    C4          4         2  reverse       21
    C5          4         6  forward       20

    Parallel groups (a group's coils are in series, each one's out to the next one's in)
    Paths  Groups
        1  A1-A5
        1  B1-B5
        1  C1-C5

    Slots (angles are in electrical turns)
    Slot  Angle  Top     Bottom
       1      0  A1 in   B5 out
       2   4/15  C4 out  C3 out
       3   8/15  A2 out  A1 out
       4    4/5  C5 in   C4 in
       5   1/15  A3 in   A2 in
       6    1/3  B1 in   C5 out
       7    3/5  A4 out  A3 out
       8  13/15  B2 out  B1 out
       9   2/15  A5 in   A4 in
      10    2/5  B3 in   B2 in
      11    2/3  C1 in   A5 out
      12  14/15  B4 out  B3 out
      13    1/5  C2 out  C1 out
      14   7/15  B5 in   B4 in
      15  11/15  C3 in   C2 in
    """)
}

test "keeps 2 paths where unequal coils make equal groups" with scenarios {
  expect_output("--slots 12 --poles 10 --span 1 --layers 2 --turns 90", 0, """
    Balanced three-phase winding: 12 slots, 10 poles, span 1, 2 layers
    Coils: 12, with 4 in each phase
    Turns of wire: 90 in each phase, with 22 or 23 in each coil
    Span: slot 1 to slot 2, or 5/12 of an electrical turn (full pitch is 1/2)
    Winding factor: 0.933, with harmonics of 96.83%
    Repeating section: 12 slots and 10 poles, once around the core

    Coils (current enters at the in slot, and leaves at the out slot)
    Coil  In slot  Out slot  Direction  Turns
    A1          1         2  forward       23
    A2          3         2  reverse       22
    A3          8         7  reverse       23
    A4          8         9  forward       22
    B1          9        10  forward       23
    B2         11        10  reverse       22
    B3          4         3  reverse       23
    B4          4         5  forward       22
    C1          5         6  forward       23
    C2          7         6  reverse       22
    C3         12        11  reverse       23
    C4         12         1  forward       22

    Parallel groups (a group's coils are in series, each one's out to the next one's in)
    Paths  Groups
        1  A1-A4
        1  B1-B4
        1  C1-C4
        2  A1-A2 | A3-A4
        2  B1-B2 | B3-B4
        2  C1-C2 | C3-C4

    Slots (angles are in electrical turns)
    Slot  Angle  Top     Bottom
       1      0  A1 in   C4 out
       2   5/12  A2 out  A1 out
       3    5/6  B3 out  A2 in
       4    1/4  B4 in   B3 in
       5    2/3  C1 in   B4 out
       6   1/12  C2 out  C1 out
       7    1/2  A3 out  C2 in
       8  11/12  A4 in   A3 in
       9    1/3  B1 in   A4 out
      10    3/4  B2 out  B1 out
      11    1/6  C3 out  B2 in
      12   7/12  C4 in   C3 in
    """)
}

test "leaves out paths whose groups would have unequal turns, and names them in the report"
    with scenarios {
  expect_output("--slots 12 --poles 4 --layers 2 --turns 202", 0, """
    Spans for 12 slots, 4 poles, 2 layers
    Span  Factor  Harmonics  Paths
       1   0.500      9.66%  1, 2
       2   0.866      9.66%  1, 2
       3   1.000      9.66%  1, 2
    Chosen: span 3

    Balanced three-phase winding: 12 slots, 4 poles, span 3, 2 layers
    Coils: 12, with 4 in each phase
    Turns of wire: 202 in each phase, with 50 or 51 in each coil
    Span: slot 1 to slot 4, or 1/2 of an electrical turn (full pitch is 1/2)
    Winding factor: 1.000, with harmonics of 9.66%
    Repeating section: 6 slots and 2 poles, 2 times around the core

    Coils (current enters at the in slot, and leaves at the out slot)
    Coil  In slot  Out slot  Direction  Turns
    A1          1         4  forward       51
    A2          7         4  reverse       50
    A3          7        10  forward       51
    A4          1        10  reverse       50
    B1          3         6  forward       51
    B2          9         6  reverse       50
    B3          9        12  forward       51
    B4          3        12  reverse       50
    C1          5         8  forward       51
    C2         11         8  reverse       50
    C3         11         2  forward       51
    C4          5         2  reverse       50

    Parallel groups (a group's coils are in series, each one's out to the next one's in)
    Paths  Groups
        1  A1-A4
        1  B1-B4
        1  C1-C4
        2  A1-A2 | A3-A4
        2  B1-B2 | B3-B4
        2  C1-C2 | C3-C4
    Ruled out by the turns of wire: 4 (the number of paths has to divide 202)

    Slots (angles are in electrical turns)
    Slot  Angle  Top     Bottom
       1      0  A1 in   A4 in
       2    1/6  C4 out  C3 out
       3    1/3  B1 in   B4 in
       4    1/2  A2 out  A1 out
       5    2/3  C1 in   C4 in
       6    5/6  B2 out  B1 out
       7      0  A3 in   A2 in
       8    1/6  C2 out  C1 out
       9    1/3  B3 in   B2 in
      10    1/2  A4 out  A3 out
      11    2/3  C3 in   C2 in
      12    5/6  B4 out  B3 out
    """)
}

test "names each number of paths that the turns rule out, fewest first" with scenarios {
  with_tool(() => {
    output = run_command("--slots 36 --poles 4 --span 7 --layers 2 --turns 301").stdout
    expect output.contains("""
      Paths  Groups
          1  A1-A12
          1  B1-B12
          1  C1-C12
      Ruled out by the turns of wire: 2, 4 (the number of paths has to divide 301)

      Slots
      """)
  })
}

test "says when a section repeats with other turns of wire" with scenarios {
  expect_output("--slots 12 --poles 4 --span 3 --layers 2 --turns 201", 0, """
    Balanced three-phase winding: 12 slots, 4 poles, span 3, 2 layers
    Coils: 12, with 4 in each phase
    Turns of wire: 201 in each phase, with 50 or 51 in each coil
    Span: slot 1 to slot 4, or 1/2 of an electrical turn (full pitch is 1/2)
    Winding factor: 1.000, with harmonics of 9.66%
    Repeating section: 6 slots and 2 poles, 2 times around the core, but not with the same turns of wire

    Coils (current enters at the in slot, and leaves at the out slot)
    Coil  In slot  Out slot  Direction  Turns
    A1          1         4  forward       51
    A2          7         4  reverse       50
    A3          7        10  forward       50
    A4          1        10  reverse       50
    B1          3         6  forward       51
    B2          9         6  reverse       50
    B3          9        12  forward       50
    B4          3        12  reverse       50
    C1          5         8  forward       51
    C2         11         8  reverse       50
    C3         11         2  forward       50
    C4          5         2  reverse       50

    Parallel groups (a group's coils are in series, each one's out to the next one's in)
    Paths  Groups
        1  A1-A4
        1  B1-B4
        1  C1-C4
    Ruled out by the turns of wire: 2, 4 (the number of paths has to divide 201)

    Slots (angles are in electrical turns)
    Slot  Angle  Top     Bottom
       1      0  A1 in   A4 in
       2    1/6  C4 out  C3 out
       3    1/3  B1 in   B4 in
       4    1/2  A2 out  A1 out
       5    2/3  C1 in   C4 in
       6    5/6  B2 out  B1 out
       7      0  A3 in   A2 in
       8    1/6  C2 out  C1 out
       9    1/3  B3 in   B2 in
      10    1/2  A4 out  A3 out
      11    2/3  C3 in   C2 in
      12    5/6  B4 out  B3 out
    """)
}

test "takes as few turns as there are coils" with scenarios {
  expect_output("--slots 9 --poles 8 --span 1 --layers 2 --turns 3", 0, """
    Balanced three-phase winding: 9 slots, 8 poles, span 1, 2 layers
    Coils: 9, with 3 in each phase
    Turns of wire: 3 in each phase, with 1 in each coil
    Span: slot 1 to slot 2, or 4/9 of an electrical turn (full pitch is 1/2)
    Winding factor: 0.945, with harmonics of 118.21%
    Repeating section: 9 slots and 8 poles, once around the core

    Coils (current enters at the in slot, and leaves at the out slot)
    Coil  In slot  Out slot  Direction  Turns
    A1          1         2  forward        1
    A2          3         2  reverse        1
    A3          3         4  forward        1
    B1          4         5  forward        1
    B2          6         5  reverse        1
    B3          6         7  forward        1
    C1          7         8  forward        1
    C2          9         8  reverse        1
    C3          9         1  forward        1

    Parallel groups (a group's coils are in series, each one's out to the next one's in)
    Paths  Groups
        1  A1-A3
        1  B1-B3
        1  C1-C3

    Slots (angles are in electrical turns)
    Slot  Angle  Top     Bottom
       1      0  A1 in   C3 out
       2    4/9  A2 out  A1 out
       3    8/9  A3 in   A2 in
       4    1/3  B1 in   A3 out
       5    7/9  B2 out  B1 out
       6    2/9  B3 in   B2 in
       7    2/3  C1 in   B3 out
       8    1/9  C2 out  C1 out
       9    5/9  C3 in   C2 in
    """)
}

test "widens the column for the most turns" with scenarios {
  expect_output("--slots 3 --poles 2 --span 1 --layers 2 --turns 1000000", 0, """
    Balanced three-phase winding: 3 slots, 2 poles, span 1, 2 layers
    Coils: 3, with 1 in each phase
    Turns of wire: 1000000 in each phase, with 1000000 in each coil
    Span: slot 1 to slot 2, or 1/3 of an electrical turn (full pitch is 1/2)
    Winding factor: 0.866, with harmonics of 46.22%
    Repeating section: 3 slots and 2 poles, once around the core

    Coils (current enters at the in slot, and leaves at the out slot)
    Coil  In slot  Out slot  Direction    Turns
    A1          1         2  forward    1000000
    B1          2         3  forward    1000000
    C1          3         1  forward    1000000

    Parallel groups (a group's coils are in series, each one's out to the next one's in)
    Paths  Groups
        1  A1
        1  B1
        1  C1

    Slots (angles are in electrical turns)
    Slot  Angle  Top    Bottom
       1      0  A1 in  C1 out
       2    1/3  B1 in  A1 out
       3    2/3  C1 in  B1 out
    """)
}

test "a refusal doesn't mention the turns" with scenarios {
  expect_output("--slots 24 --poles 6 --span 4 --layers 2 --turns 80", 1, """
    No balanced three-phase winding: 24 slots, 6 poles, span 4, 2 layers
    The slot count has to be divisible by 3 x gcd(slots, pole pairs).
    24 is not divisible by 3 x gcd(24, 3) = 9.
    The phases can't be a third of a turn apart, whatever the span or layers.
    """)
}

table Mistake    | arguments: Str                               | message: Str {
  no_slots       | "--slots 0 --poles 4 --span 1 --layers 2"    | "--slots: has to be from 1 to 2000"
  odd_poles      | "--slots 36 --poles 3 --span 7 --layers 2"   | "--poles: has to be even, and at least 2"
  no_poles       | "--slots 36 --poles 0 --span 7 --layers 2"   | "--poles: has to be even, and at least 2"
  negative_poles | "--slots 36 --poles -4 --span 7 --layers 2"  | "--poles: has to be even, and at least 2"
  no_span        | "--slots 36 --poles 4 --span 0 --layers 2"   | "--span: has to be at least 1"
  long_span      | "--slots 36 --poles 4 --span 36 --layers 2"  | "--span has to be less than --slots"
  span_as_slots  | "--slots 36 --poles 4 --span 1-8 --layers 2" | "--span has to be an integer"
  no_layers      | "--slots 36 --poles 4 --span 7 --layers 0"   | "--layers: has to be 1 or 2"
  three_layers   | "--slots 36 --poles 4 --span 7 --layers 3"   | "--layers: has to be 1 or 2"
  missing_option | "--slots 36 --poles 4 --span 7"              | "--layers is needed"
  missing_slots  | "--poles 4 --layers 2"                       | "--slots is needed"
  missing_poles  | "--slots 36 --layers 2"                      | "--poles is needed"
  span_one_slot  | "--slots 1 --poles 2 --span 1 --layers 2"    | "--span has to be less than --slots"
}

test "a mistake in the command line is named, and exits with 2" with scenarios {
  mistake = each(Mistake.all)
  with_tool(() => {
    result = run_command(mistake.arguments)
    expect result.exit_code == 2 and result.stdout == ""
    expect result.stderr.contains(mistake.message)
  })
}

const turns_range = "winding: --turns: has to be from 1 to 1000000 (see --help)\n"
const too_few_turns = "winding: --turns has to be at least slots x layers / 6, so that no coil is left empty (see --help)\n"

test "turns that aren't a whole number from 1 to 1000000 are a mistake, even for a refused core"
    with scenarios {
  core = each("--slots 36 --poles 4 --layers 2", "--slots 24 --poles 6 --span 4 --layers 2")
  with_tool(() => {
    for turns in ["0", "-12", "1000001", "9223372036854775807"] {
      expect run_command("{core} --turns {turns}")
        == CommandResult { exit_code: 2, stderr: turns_range }
    }

    for turns in ["12.5", "many", "9223372036854775808", ""] {
      result = run_command("{core} --turns {turns}")
      expect result.exit_code == 2 and result.stdout == "" and result.stderr.contains("--turns")
    }
  })
}

test "fewer turns than slots x layers / 6 are a mistake, and that isn't rounded down"
    with scenarios {
  (core, fewest, exit_code) = each(
    ("--slots 36 --poles 4 --span 7 --layers 2", 12, 0),
    ("--slots 36 --poles 4 --layers 1", 6, 0),
    ("--slots 24 --poles 6 --span 4 --layers 2", 8, 1),
    ("--slots 25 --poles 4 --layers 2", 9, 1),
    ("--slots 9 --poles 8 --span 1 --layers 1", 2, 1),
  )
  with_tool(() => {
    expect run_command("{core} --turns {fewest}").exit_code == exit_code
    expect run_command("{core} --turns {fewest - 1}")
      == CommandResult { exit_code: 2, stderr: too_few_turns }
  })
}

const slots_mistake = "winding: --slots: has to be from 1 to 2000 (see --help)\n"

test "more than 2000 slots is a mistake, whether or not the core could be balanced" with scenarios {
  arguments = each(
    "--slots 2001 --poles 4 --span 7 --layers 2",
    "--slots 2002 --poles 4 --span 7 --layers 1",
    "--slots 3600000000 --poles 4 --span 7 --layers 2",
    "--slots 281474976710655 --poles 2 --span 1 --layers 2",
  )
  with_tool(() => {
    expect run_command(arguments) == CommandResult { exit_code: 2, stderr: slots_mistake }
  })
}

test "only the last slot count that's given has to be within the limit" with scenarios {
  with_tool(() => {
    rest = "--poles 4 --span 7 --layers 2"
    expect run_command("--slots 3600 --slots 36 {rest}") == run_command("--slots 36 {rest}")
    expect run_command("--slots 36 --slots 3600 {rest}").stderr == slots_mistake
  })
}

test "a core of 2000 slots is still answered" with scenarios {
  expect_output("--slots 2000 --poles 4 --span 7 --layers 2", 1, """
    No balanced three-phase winding: 2000 slots, 4 poles, span 7, 2 layers
    The slot count has to be divisible by 3 x gcd(slots, pole pairs).
    2000 is not divisible by 3 x gcd(2000, 2) = 6.
    The phases can't be a third of a turn apart, whatever the span or layers.
    """)
}

fn expect_answered(slots: Int, poles: Int, span: Int, layers: Int) {
  with_tool(() => {
    result = run_command("--slots {slots} --poles {poles} --span {span} --layers {layers}")
    if slots is not 1..=2000 {
      expect result == CommandResult { exit_code: 2, stderr: slots_mistake }
    } else if poles >= 2 and poles % 2 == 0 and 1 <= span < slots and layers is 1 | 2 {
      is_refused = conditions.refusal(Stator { slots, poles, span, layers }) is not none
      verdict = if is_refused { "No balanced" } else { "Balanced" }
      expect result.exit_code == Int(is_refused) and result.stderr == ""
      expect result.stdout.starts_with(
        "{verdict} three-phase winding: {slots} slots, {poles} poles"
      )
    } else {
      expect result.exit_code == 2 and result.stdout == "" and result.stderr.lines().size == 1
    }
  })
}

// A request that runs on and on is caught here by the usual limit on a test's steps.
test "any four numbers get a winding, a refusal or a one-line mistake" (
  slots: Int,
  poles: Int,
  span: Int,
  layers: Int,
) with scenarios {
  expect_answered(slots, poles, span, layers)
}

test "so does any pole count, on a core that's near the limit on either side" (
  offset: i8,
  poles: PoleCount,
  reach: u16,
  layers: LayerCount,
) with scenarios {
  slots = 1998 + 3 * Int(offset)
  expect_answered(slots, poles, 1 + Int(reach) % (slots - 1), layers)
}

fn expect_answered_with_no_span(slots: Int, poles: Int, layers: Int) {
  with_tool(() => {
    result = run_command("--slots {slots} --poles {poles} --layers {layers}")
    if slots is 1..=2000 and poles >= 2 and poles % 2 == 0 and layers is 1 | 2 {
      has_span = any span in 1..slots {
        conditions.refusal(Stator { slots, poles, span, layers }) is none
      }

      opening = if has_span { "Spans for" } else { "No balanced three-phase winding:" }
      expect result.exit_code == Int(not has_span) and result.stderr == ""
      core = if slots == 1 { "1 slot" } else { "{slots} slots" }
      expect result.stdout.starts_with("{opening} {core}, {poles} poles, {layers} layer")
    } else {
      expect result.exit_code == 2 and result.stdout == "" and result.stderr.lines().size == 1
    }
  })
}

test "with no span, any three numbers get a choice, a refusal or a one-line mistake" (
  slots: Int,
  poles: Int,
  layers: Int,
) with scenarios {
  set_time_limit(120s)
  expect_answered_with_no_span(slots, poles, layers)
}

test "with no span, a core is only turned away if each of its spans would be" (
  size: u8,
  poles: PoleCount,
  layers: LayerCount,
) with scenarios {
  expect_answered_with_no_span(1 + Int(size), poles, layers)
}

test "a reader that goes away ends the tool with 141" with scenarios {
  with_tool(() => {
    process = start_command("--slots 36 --poles 4 --span 7 --layers 2")
    process.close_output()
    expect process.wait_for_exit(1m) == 141
  })
}
