// A whole three-phase winding. Only this module can make one, so each one meets the claims below.
part proofs/winding

import ./balance {
  are_on_core, fill_core, is_third_after, repeat_after, sides_in, start_after, start_apart,
  starts_in,
}
import ./coil { Coil, pull_together }
import ./deal
import ./divisors { divides, step_back }
import ./pattern { Pattern, starts_fill_slots, starts_repeat }
import ./request { Core, SpannedCore }
import ./wire

pub table Phase | letter: Str {
  a             | "A"
  b             | "B"
  c             | "C"
}

// The claims are about `coils` and not the private lists, since that's what other modules read.
pub type Winding {
  pub readonly spanned: SpannedCore,
  pub readonly section_count: Int,
  // The turns of wire in a phase's coils, in order, if any were asked for. All phases have these.
  pub readonly coil_turns: List<Int>?,
  a: List<Coil>,
  b: List<Coil>,
  c: List<Coil>,
}
  // The phases have equal coil counts, and sit exactly a third of an electrical turn apart.
  claim is_third_after(@core(), @coils(:b), @coils(:a))
  claim is_third_after(@core(), @coils(:c), @coils(:b))

  // Each coil has two of the core's coil sides, and each phase has a third of the coils.
  claim 6 * @coils(:a).size == @core().slots * @core().layers

  // A phase's voltage can't cancel: it has coils, they all pull the same way, and a coil's two
  // sides are never at one angle.
  claim @coils(:a).has(Coil { start: 0, direction: :forward })
  claim every one in @coils(:a) {
    every other in @coils(:a) { pull_together(@core(), one, other) }
  }
  claim @spanned.span * (@core().poles / 2) % @core().slots != 0

  // Every slot holds exactly the requested number of coil sides.
  claim fill_core(@spanned, @coils(:a) + @coils(:b) + @coils(:c))

  // No two coils need the top of one slot.
  claim start_apart(@core(), @coils(:a) + @coils(:b) + @coils(:c))

  // A section has a whole number of slots and of pole pairs. Each phase repeats after it, with the
  // same directions, and the winding doesn't repeat any sooner.
  claim divides(@section_count, @core().slots) and divides(@section_count, @core().poles / 2)
  claim every phase in Phase.all {
    repeat_after(@core(), @coils(phase), @core().slots / @section_count)
  }
  claim every distance in 1..@core().slots / @section_count {
    not repeat_after(@core(), @coils(:a), distance)
  }

  // Each phase's coils add up to exactly the turns that were asked for. Every coil has at least one
  // turn, and no two coils differ by more than one.
  claim (@coil_turns is none) == (@core().turns is none)
  claim if @coil_turns is some(shares) {
    @core().turns == shares.sum()
      and (every phase in Phase.all { @coils(phase).size == shares.size })
      and every one in shares {
        one >= 1 and every other in shares { one - other <= 1 }
      }
  }

  // A phase's first k coils together get k times the average, rounded up.
  claim if @coil_turns is some(shares) and @core().turns is some(turns) {
    every k in 1..=shares.size { shares[..k].sum() == (k * turns).ceil_div(shares.size) }
  }

fn next_phase(core: Core, coils: [Coil], shift: Size) -> List<Coil> {
  proved require 3 * core.angle(shift) == core.slots
  claim is_third_after(core, result, coils)
  claim start_after(core, result, coils, shift)

  coils.map(coil => coil.moved(core, shift))
}

// Starts a coil in each of the pattern's slots, and deals the coils to the phases.
pub fn Winding.new(pattern: Pattern) -> Winding {
  claim result.spanned == pattern.spanned
  claim never panics
  claim terminates

  core = pattern.core()
  shift = pattern.phase_shift()
  a = deal.first_phase(pattern)
  b = next_phase(core, a, shift)
  c = next_phase(core, b, shift)
  proof {
    phases_fill_core(pattern, a, b, c, shift)
    balance.sides_add_up(pattern.spanned, a + b + c, core.slots)
    prove 6 * a.size == core.slots * core.layers
    phases_repeat_alike(core, b, a, shift, pattern.section_slots())
    phases_repeat_alike(core, c, b, shift, pattern.section_slots())
  }

  coil_turns = core.turns.map(turns => wire.share(turns, a.size))
  Winding { spanned: pattern.spanned, section_count: pattern.section_count(), coil_turns, a, b, c }
}

pub fn Winding.core(self) -> Core { @spanned.core }

// Returns a phase's coils in the order that they're connected in series.
pub fn Winding.coils(self, phase: Phase) -> [Coil] {
  match phase {
    :a => @a
    :b => @b
    :c => @c
  }
}

// Whether a phase's coils, cut into this many equal runs, have the same turns of wire in each run,
// coil for coil. The spare turns are spread evenly, so they do just if the runs divide the turns,
// as `equal_groups_divide_turns` proves in parallel.stet.
pub fn Winding.turns_repeat(self, runs: Int) -> Bool {
  require runs >= 1

  turns = @core().turns else return true
  turns % runs == 0
}

// Each winding is balanced in the very sense that a refusal rules out.
pub proof fn windings_are_balanced(winding: Winding) {
  claim balance.is_balanced(
    winding.spanned,
    winding.coils(:a),
    winding.coils(:b),
    winding.coils(:c),
  )

  // The span isn't a whole number of turns, so A1 has a voltage.
  balance.only_whole_turns_cancel(winding.spanned, winding.coils(:a)[0])
}
