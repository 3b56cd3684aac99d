// What a show is packed for. It's recorded in the file's header.
must not panic

import ./effect { BulbCount }

// The packed show's header has two bytes for it.
pub type EffectCount = Int where 0 <= it <= 0xffff

pub data Controller {
  bulbs: BulbCount,
  max_effects: EffectCount,   // Its limit: how many effects may be active at once.
  knows_props: Bool = false,  // It can play the effects that are only found in props.
}
