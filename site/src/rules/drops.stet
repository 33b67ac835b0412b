// A handful is a list of drops, with one for each thing that was tossed. Bounces aren't in it. They
// are worked out from a drop when it's played or drawn, so nothing that counts can see them.
import ./kinds { Kind }

pub const gentlest = 50
pub const hardest = 100

pub type Force = Int where gentlest <= it <= hardest

// A place in the case, in hundredths of the way from its middle to its edge.
pub type Offset = Int where -100 <= it <= 100

pub data Drop {
  kind: Kind,
  at_ms: Int = 0,
  force: Force = 80,
  across: Offset = 0,
  depth: Offset = 0,
}

pub fn kinds_of(drops: [Drop]) -> List<Kind> { drops.map(drop => drop.kind) }

// What has landed in the case by this time.
pub fn takings_by(drops: [Drop], ms: Int) -> Int {
  claim result == kinds.worth_in_piles(kinds_of(drops.filter(drop => drop.at_ms <= ms)))

  kinds.total(kinds_of(drops.filter(drop => drop.at_ms <= ms)))
}
