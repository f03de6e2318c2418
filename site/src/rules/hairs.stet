// Where things are on an open trap. The picture is drawn in these same units, so a foot that's seen
// to reach a hair is one that touches it.
import json { Json }
import ./genes { Genes }

// The midrib runs down x = 0 from the tip at y = -100, and the rims are at x = -100 and x = 100.
pub data Spot is Json { x: Int, y: Int }

// The three hairs of the left lobe come first, and then those of the right.
pub type Hair = Int where 0 <= it < 6

pub fn spot_of(hair: Hair, genes: Genes) -> Spot {
  position = genes.hairs[hair % 3]
  Spot { x: if hair < 3 { -position } else { position }, y: (hair % 3 - 1) * 42 }
}

pub spec fn reaches(spot: Spot, reach: Int, hair: Hair, genes: Genes) -> Bool {
  root = spot_of(hair, genes)
  (root.x - spot.x) * (root.x - spot.x) + (root.y - spot.y) * (root.y - spot.y) <= reach * reach
}

pub spec fn reaches_any(spot: Spot, reach: Int, genes: Genes) -> Bool {
  any hair in 0..6 { reaches(spot, reach, hair, genes) }
}

// The hair that's brushed by something of this reach. It's one touch, however many are that near.
pub fn brushed(spot: Spot, reach: Int, genes: Genes) -> Hair? {
  claim (result is not none) == reaches_any(spot, reach, genes)
  claim if result is some(hair) { reaches(spot, reach, hair, genes) }

  for hair in 0..6 {
    root = spot_of(hair, genes)
    (across, along) = (root.x - spot.x, root.y - spot.y)
    if across * across + along * along <= reach * reach { return hair }
  }

  none
}
