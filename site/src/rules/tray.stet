// The seed tray, where seedlings wait until they're potted or the next sowing takes their place.
import json { Json }
import ./dice { Dice }
import ./genes
import ./plant { Seedling }

pub const capacity = 6

const names = [
  "Audrey", "Darwin", "Mabel", "Nipper", "Dido", "Basil", "Vesta", "Gulliver", "Posy", "Linnaeus",
  "Tabitha", "Fang", "Olive", "Barnaby", "Circe", "Morsel", "Hattie", "Jasper", "Medusa", "Pip",
  "Agatha", "Crumpet", "Dione", "Ellis", "Fern", "Grendel", "Hazel", "Ivy", "Juno", "Kipper",
  "Lettice", "Mungo", "Nettle", "Otto", "Prudence", "Quince", "Ruby", "Scylla", "Tansy", "Ulysses",
  "Velvet", "Wilbur", "Xanthe", "Yarrow", "Zelda", "Bramble", "Clover", "Dotty", "Edgar", "Flora",
  "Gobble", "Hector", "Iris", "Jinx", "Lupin", "Maud", "Nero", "Opal", "Pincer", "Rufus",
]

pub type Id = Int where it >= 1

pub type Tray { pub readonly seedlings: List<Seedling> = [], pub readonly next_id: Id }
  claim @seedlings.size <= capacity
  // No two have the same id, and nor will any that's sown later.
  claim @seedlings.all(it => it.id < @next_id)
  // allow(slow-guard): there are six at most.
  claim every later in 0..@seedlings.size {
    every earlier in 0..later { @seedlings[earlier].id < @seedlings[later].id }
  }

pub Tray is Json

pub fn Tray.new(first_id: Id) -> Tray { Tray { next_id: first_id } }

// Once every name has been used, they come round again with a number.
pub fn name_for(id: Id) -> Text {
  (name, round) = (names[(id - 1) % names.size], (id - 1) / names.size + 1)
  if round == 1 { name } else { "{name} {round}" }
}

pub fn Tray.sow_cross(edit self, mother: Seedling, father: Seedling, edit dice: Dice) {
  claim is_sown_afresh(old self, self)
  claim @seedlings.all(it => genes.takes_after(it.genes, mother.genes, father.genes))

  generation = max(mother.generation, father.generation) + 1
  @sow(
    generation,
    [mother.name, father.name],
    () => genes.cross(mother.genes, father.genes, edit dice),
  )
}

pub fn Tray.sow_wild(edit self, edit dice: Dice) {
  claim is_sown_afresh(old self, self)

  @sow(1, [], () => genes.wild(edit dice))
}

spec fn is_sown_afresh(before: Tray, after: Tray) -> Bool {
  after.seedlings.size == capacity
    and after.next_id >= before.next_id
    and after.seedlings.all(it => it.id >= before.next_id)
}

fn Tray.sow(edit self, generation: Int, parents: List<Text>, draw: fn() -> genes.Genes) {
  @seedlings.clear()
  for _ in 0..capacity {
    id = @next_id
    @seedlings.push(Seedling { id, name: name_for(id), genes: draw(), generation, parents })
    @next_id += 1
  }
}

pub fn Tray.lift(edit self, id: Int) -> Seedling? {
  claim (result is none) == (old @seedlings).all(it => it.id != id)
  claim @seedlings.all(it => it.id != id and (old @seedlings).has(it))

  @seedlings.remove(try @seedlings.find_where(it => it.id == id))
}
