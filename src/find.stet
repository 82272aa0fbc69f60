// What the finds list says of one fragment.
import ./note { Fragment }

// It's exact, so that shares which make just one rim never seem to make more.
pub type Percent = Decimal(2)
pub const full_rim: Percent = 100
pub type RimShare = Percent where 0 <= it <= full_rim

// `layer` is none for an unstratified find, and `clay` for one that hasn't been identified.
pub data Find { fragment: Fragment, layer: Text?, clay: Text?, rim: RimShare }

// Lowest fragment first, so no fragment is there twice.
pub spec fn are_in_order(finds: [Find]) -> Bool {
  every later in 0..finds.size {
    every earlier in 0..later { finds[earlier].fragment < finds[later].fragment }
  }
}
