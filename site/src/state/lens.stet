// Which leaf is under the lens. It isn't saved, and each tab has its own.
import ../rules/garden { Garden, PotNumber }
import ../rules/hairs { Hair }
import ../rules/plant { LeafNumber }

const middle_leaf: LeafNumber = 1

// The hair that the Tickle button and its key touch.
pub const middle_hair: Hair = 4

pub var watched_pot: PotNumber = 0
pub var watched_leaf: LeafNumber = middle_leaf
pub var is_following = true

pub fn watch(pot: PotNumber, leaf: LeafNumber) { (@watched_pot, @watched_leaf) = (pot, leaf) }

pub fn watch_pot(pot: PotNumber) { watch(pot, middle_leaf) }

pub fn follow(is_on: Bool) { @is_following = is_on }

// Moves the lens to a leaf of the same plant that an insect is landing on. It never leaves a leaf
// in the middle of a visit or a tickle.
pub fn follow_insects(sill: Garden) {
  host = sill.pots[@watched_pot].plant else return
  if not host.leaves[@watched_leaf].has_nothing_to_watch() { return }
  @watched_leaf = host.leaves.find_where(it => it.visitor?.activity == :arriving) else return
}
