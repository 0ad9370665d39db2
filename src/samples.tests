// Inputs that several modules' tests share.
import ./conditions
import ./stator { Stator }

// Returns every request for this core that isn't refused. The angles start again after
// 2 * slots poles, so no other pole count is new.
pub fn windable(slots: Int) -> List<Stator> {
  var found = List<Stator>()
  for poles in 2..=2 * slots by 2 {
    for span in 1..slots {
      for layers in 1..=2 {
        stator = Stator { slots, poles, span, layers }
        if conditions.refusal(stator) is none { found.push(stator) }
      }
    }
  }

  found
}
