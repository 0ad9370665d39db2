// winding --slots N --poles N [--span N] --layers N [--turns N]
//
// Exits with 0 for a winding, 1 if there is none, 2 for a mistake in the command line, and 3 if
// output was lost.
import cli
import io
import ./conditions
import ./layout
import ./report
import ./request { Core, LayerCount, PoleCount, SlotCount, Span, TurnCount, has_enough_turns }
import ./winding { Winding }

// Lays out a balanced three-phase winding, or says why there is none. With no --span, it compares
// the spans and chooses one.
data Options {
  slots: SlotCount,    // slots in the core: 1 to 2000
  poles: PoleCount,    // magnetic poles (not pole pairs)
  span: Span?,         // slots that a coil steps over: from slot 1 to slot 8 is 7 (optional)
  layers: LayerCount,  // coil sides in each slot: 1 or 2
  turns: TurnCount?,   // turns of wire in all the coils of one phase: 1 to 1000000 (optional)
}
  // SpannedCore and Core have these conditions too, but breaking them there is a bug. They're
  // checked here first, so that the technician gets a message.
  where if span is some(given) { given < slots }, "--span has to be less than --slots",
    has_enough_turns(slots, layers, turns),
    "--turns has to be at least slots x layers / 6, so that no coil is left empty"

Options is cli.Cli

// Returns the exit code, or 3 if the text couldn't be written.
fn print(text: Str, exit_code: u8) -> u8 {
  claim if io.with_stdout returned _ {
    result == exit_code and io.printed() == text.bytes
  } else {
    result == 3
  }

  io.with_stdout(add => add(text)) catch e {
    return io.report(3, "winding: the output is incomplete: {e}")
  }

  exit_code
}

spec fn requested(options: Options) -> Core {
  Core { slots: options.slots, poles: options.poles, layers: options.layers, turns: options.turns }
}

fn main() -> u8 {
  // The report and the exit code are for the core that was asked about.
  claim before print(text, exit_code) {
    any cli.read<Options>(_, _, _, _, _) returned options {
      core = requested(options)
      if options.span is some(span) {
        spanned = core.with_span(span)
        match conditions.refusal(spanned) {
          some(refusal) => exit_code == 1 and text == report.refused(core, span, refusal)
          none => exit_code == 0 and any layout.choose(asked) returned winding {
            asked == spanned and text == report.for_winding(winding)
          }
        }
      } else {
        match conditions.core_refusal(core) {
          some(refusal) => exit_code == 1 and text == report.refused(core, none, refusal)
          none => exit_code == 0
            and any report.comparison(asked) returned written { asked == core and text == written }
        }
      }
    }
  }

  // Each request is answered.
  claim cli.read<Options> called
  claim after cli.read<Options>(_, _, _, _, _) returned _ {
    any print(_, _) returned exit_code { exit_code == result }
  }

  // That answer is all that's printed, unless the output was lost.
  claim if print called and result != 3 {
    any print(text, _) returned _ { io.printed() == text.bytes }
  }

  // Time and memory grow with the slot count, so no larger core than the shop's is ever laid out.
  // This follows from SlotCount, and stops that type from being widened unnoticed.
  claim before Winding.new(pattern) { pattern.core().slots <= 2000 }

  claim never panics

  Options { slots, poles, span, layers, turns } = cli.read<Options>("winding") catch e {
    return cli.report(e)
  }

  core = Core { slots, poles, layers, turns }
  given = span else {
    if conditions.core_refusal(core) is some(refusal) {
      return print(report.refused(core, none, refusal), 1)
    }

    return print(report.comparison(core), 0)
  }

  spanned = core.with_span(given)
  if conditions.refusal(spanned) is some(refusal) {
    return print(report.refused(core, given, refusal), 1)
  }

  print(report.for_winding(layout.choose(spanned)), 0)
}
