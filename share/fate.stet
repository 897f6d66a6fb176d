// How a close left an order: filled in full, or else what became of its other tons.
import fields

// `lapsed` is the usual way to lapse, with no later last day. `expired` and `depot_paused` are the
// other two, so ask `has_lapsed`. These names are in the server's replies.
pub type Fate = filled | carried | lapsed | expired | depot_paused

pub Fate is fields.Fields

// The order had tons left that weren't carried, so its trader may enter them again.
pub table Fate.has_lapsed(self) -> Bool {
  :lapsed or :expired or :depot_paused => true
  :filled or :carried                  => false
}
