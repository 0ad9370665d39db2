// Shares a phase's turns of wire among its coils.
import ./request { TurnCount }

// Returns the turns in each coil, in the order of their numbers.
pub fn share(turns: TurnCount, coil_count: Size) -> List<Int> {
  require 1 <= coil_count <= turns
  claim result.size == coil_count

  // The first k coils together get k times the average, rounded up.
  claim every k in 0..=coil_count { result[..k].sum() == (k * turns).ceil_div(coil_count) }

  // No turn is lost or added, and each coil gets the average, rounded one way or the other.
  claim result.sum() == turns
  claim every in_coil in result { turns / coil_count <= in_coil <= turns.ceil_div(coil_count) }

  claim never panics
  claim terminates

  var shares = List<Int>()
  for at in 0..coil_count {
    shares.push(((at + 1) * turns).ceil_div(coil_count) - (at * turns).ceil_div(coil_count))
  }

  shares
}
