// Inputs that several modules' tests share.
import ./conditions
import ./stator { Stator }

// Returns every request for this core. The angles start again after 2 * slots poles, so no other
// pole count is new.
pub fn requests(slots: Int) -> List<Stator> {
  var found = List<Stator>()
  for poles in 2..=2 * slots by 2 {
    for span in 1..slots {
      for layers in 1..=2 { found.push(Stator { slots, poles, span, layers }) }
    }
  }

  found
}

pub fn windable(slots: Int) -> List<Stator> {
  requests(slots).filter(stator => conditions.refusal(stator) is none)
}
