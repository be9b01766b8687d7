// Everything that a person chooses before a swim. Nothing else can affect how the swim goes.
import random
import ./wardrobe { Item }

pub table Narwhal | label: Str {
  agnes           | "Agnes"
  bjorn           | "Bjorn"
  clive           | "Clive"
  dot             | "Dot"
  edmund          | "Edmund"
}

pub const last_rank = 4
pub const max_seed = 9999
const item_count = Item.all.size

// A place in the line, where the leader's is 0.
pub type Rank = Int where 0 <= it <= last_rank
pub type Seed = Int where 1 <= it <= max_seed, "Cracks are numbered from 1 to 9999."

// Each item has one wearer or none, so the order in which they were handed out leaves no trace.
pub type Setup {
  pub seed: Seed,
  pub readonly line: [Narwhal; 5] = [:agnes, :bjorn, :clive, :dot, :edmund],
  wearers: [Narwhal?; item_count] = [none; item_count],
}
  claim every narwhal: Narwhal { @line.has(narwhal) }

pub fn Setup.new(seed: Seed) -> Setup { Setup { seed } }

pub fn Setup.wearer(self, item: Item) -> Narwhal? { @wearers[Int(item)] }

pub fn Setup.rank_of(self, narwhal: Narwhal) -> Rank {
  claim @line[result] == narwhal

  @line.find(narwhal) else panic("every narwhal is in the line")
}

pub fn Setup.items_in_use(self) -> List<Item> {
  claim every item: Item { result.has(item) == (@wearer(item) is not none) }
  claim every index in 1..result.size { Int(result[index - 1]) < Int(result[index]) }

  Item.all.filter(item => @wearer(item) is not none)
}

// Gives the item to a narwhal, or with none, puts it back in the margin.
pub fn Setup.give(edit self, item: Item, wearer: Narwhal?) {
  claim @wearer(item) == wearer
  claim every other: Item { other == item or @wearer(other) == (old self).wearer(other) }
  claim @seed == old @seed and @line == old @line

  @wearers[Int(item)] = wearer
}

// The others keep their order, and everyone keeps their outfit.
pub fn Setup.move(edit self, narwhal: Narwhal, to: Rank) {
  claim @seed == old @seed and @wearers == old @wearers

  from = @rank_of(narwhal)
  for rank in from..to { @swap(rank, rank + 1) }
  for rank in reverse to..from { @swap(rank, rank + 1) }
}

fn Setup.swap(edit self, a: Rank, b: Rank) { @line.swap(a, b) }

pub fn Setup.undress(edit self) {
  claim every item: Item { @wearer(item) is none }
  claim @seed == old @seed and @line == old @line

  @wearers = [none; item_count]
}

// Deals out ten items, with more at the front, where they have the furthest to travel.
pub fn Setup.deal(edit self, luck: Int) {
  claim @seed == old @seed and @line == old @line

  var rng = random.new(luck)
  ranks = [0, 0, 0, 1, 1, 2, 2, 3, 3, 4]
  @undress()
  for index, item in rng.sample(Item.all, ranks.size) { @give(item, @line[ranks[index]]) }
}
