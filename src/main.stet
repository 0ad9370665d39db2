// winding --slots N --poles N --span N --layers N
import cli
import io
import ./report
import ./stator { LayerCount, PoleCount, SlotCount, Span, Stator }

// Lays out a balanced three-phase winding, or says why there is none.
data Options {
  slots: SlotCount,    // slots in the core
  poles: PoleCount,    // magnetic poles (not pole pairs)
  span: Span,          // slots that a coil steps over: from slot 1 to slot 8 is 7
  layers: LayerCount,  // coil sides in each slot: 1 or 2
} where span < slots, "--span has to be less than --slots"

Options is cli.Cli

fn main() -> u8 {
  Options { slots, poles, span, layers } = cli.read<Options>("winding") catch e {
    return cli.report(e)
  }

  text = report.slot_table(Stator { slots, poles, span, layers })
  io.with_stdout(add => add(text)) catch e {
    return io.report(3, "winding: the output is incomplete: {e}")
  }

  0
}
