// Decides how much foliage a lapse grows. It goes by the square of the lapse, so that a night's
// sleep is a bud and a lost week is a thicket.
import ./household { Lapse }

// The number of pieces, of leaf or bark, that make a whole shrub.
pub const shrub_pieces = 170

// How much idleness grows one shrub, in square seconds.
pub type Scale = i128 where it > 0

// Besides its full-grown pieces, a joint has a bud, which has grown `bud / scale` of the way to
// being another. So even one more second adds something.
pub data Foliage { pieces: i128, bud: i128 }

pub fn grow(lapse: Lapse, scale: Scale) -> Foliage {
  claim result.pieces * scale + result.bud == shrub_pieces * lapse * lapse
  claim result.pieces >= 0 and 0 <= result.bud < scale

  amount = shrub_pieces * i128(lapse) * lapse
  Foliage { pieces: amount / scale, bud: amount % scale }
}

pub proof fn a_longer_lapse_grows_more(shorter: Lapse, longer: Lapse, scale: Scale) {
  require shorter < longer

  claim grow(longer, scale).pieces >= grow(shorter, scale).pieces
  claim grow(longer, scale).pieces > grow(shorter, scale).pieces
    or grow(longer, scale).bud > grow(shorter, scale).bud
}

pub fn idleness(lapses: [Lapse]) -> i128 { lapses.sum(lapse => i128(lapse) * lapse) }

// Chooses one scale for a whole poster, given the `idleness` of everyone and of just the idlest.
pub fn choose_scale(span: Lapse, everyone: [i128], idlest: [i128]) -> Scale {
  require span > 0, idlest.all(own => own >= 0)

  // Each of the idlest grows a whole shrub, unless that would give somebody more than two. Someone
  // who spent no time at home grows nothing on any scale.
  claim every own in idlest {
    own == 0 or own >= result or not (every other in everyone { other <= 2 * own })
  }

  claim idlest.is_empty() or every other in everyone { other <= 2 * result }

  // With no idlest, a shrub is a lapse of the whole span. The scale is only ever more generous than
  // that so as to bring the leafiest up to half a shrub, and no further.
  claim if idlest.is_empty() {
    result == span * span or (result < span * span and every own in everyone { 2 * own <= result })
  }

  // If anyone has a lapse, somebody has at least half a shrub.
  claim if (any own in everyone { own > 0 }) and (every own in idlest { everyone.has(own) }) {
    any own in everyone { 2 * own >= result }
  }

  leafiest = everyone.max() else panic("somebody is at home")
  scale = match idlest.min() {
    some(wanted) => max(wanted, (leafiest + 1) / 2)
    none => min(idleness([span]), 2 * leafiest)
  }

  if scale == 0 { 1 } else { scale }  // If nobody has a lapse, any scale will do.
}

// Whether each of the idlest grows at least half a shrub's worth, counting their buds.
pub fn gives_cover(scale: Scale, idlest: [i128]) -> Bool { idlest.all(own => 2 * own >= scale) }

// How far from its joint a piece sprouts, in the poster's units. Pieces are numbered from 0, and
// each has the same area to itself.
pub fn distance(piece: i128) -> F64 { 10 + 7.9 * F64(max(piece - 2, 0)).sqrt() }

pub const leaf_length = 50.0

// How far from its joint a clump of this many pieces reaches.
pub fn radius(pieces: i128) -> F64 { distance(pieces) + leaf_length }
