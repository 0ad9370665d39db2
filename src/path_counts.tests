// A model of the numbers of paths, for the tests. It goes by the request, and not by the coils.
import ./request { Core, SpannedCore }

// Identical groups cut the core into equal sectors. In any winding, each sector then needs a whole
// number of poles and, in one layer, slots that the span pairs off as if it were a core by itself.
// It also needs an equal share of the turns of wire.
pub fn possible_paths(spanned: SpannedCore) -> List<Int> {
  SpannedCore { core: Core { slots, poles, layers, turns }, span } = spanned
  List.filled_by(slots, below => below + 1).filter(paths => {
    sector = slots / paths
    slots % paths == 0
      and poles % paths == 0
      and (layers == 2 or sector / sector.gcd(span) % 2 == 0)
      and (turns is none or (turns is some(given) and given % paths == 0))
  })
}
