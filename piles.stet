// Gathers the inputs that split the same way, and keeps the smallest of each pile.

import ./example { Example }
import ./split { Split }

pub data Pile<V: Key + Copy + Owned, I: Copy + Owned, O: Copy + Owned> {
  positions: List<Int>,
  smallest: Example<V, I, O>,
}

pub type Piles<V: Key + Copy + Owned, I: Copy + Owned, O: Copy + Owned> {
  pub readonly by_split: Map<Split, Pile<V, I, O>>,
  pub readonly input_count: Int,
}
  claim @input_count == @by_split.values().sum(pile => pile.positions.size)
  claim every _, pile in @by_split { pile.positions.has(pile.smallest.position) }

pub fn Piles.new() -> Piles<V, I, O> { Piles { by_split: Map(), input_count: 0 } }

pub fn Piles.add(edit self, split: Split, take example: Example<V, I, O>) {
  claim @input_count == old @input_count + 1
  claim @is_one_more_than(old self, split, old example)
  claim every kept: Example<V, I, O> {
    if @has_example(kept) { (old self).has_example(kept) or identical(kept, old example) }
  }

  claim every position: Int {
    @times_listed(position)
      == (old self).times_listed(position) + Int(position == old example.position)
  }

  @input_count += 1
  if edit @by_split.get(split) is some(pile) {
    pile.positions.push(example.position)
    if example.size < pile.smallest.size { pile.smallest = example }
  } else {
    @by_split[split] = Pile { positions: [example.position], smallest: example }
  }
}

pub spec fn Piles.has_example(self, example: Example<V, I, O>) -> Bool {
  opaque
  any _, pile in @by_split { identical(pile.smallest, example) }
}

pub spec fn Piles.times_listed(self, position: Int) -> Int {
  @by_split.values().sum(pile => pile.positions.count_of(position))
}

// The example has joined the pile for its split, and no other pile has changed. Of two examples
// that are the same size, the earlier one is kept.
pub spec fn Piles.is_one_more_than(
  self,
  earlier: Piles<V, I, O>,
  split: Split,
  example: Example<V, I, O>,
) -> Bool {
  pile = @by_split.get(split) else return false
  has_joined = if earlier.by_split.get(split) is some(before) {
    pile.positions == before.positions + [example.position]
      and identical(
        pile.smallest,
        if example.size < before.smallest.size { example } else { before.smallest },
      )
  } else {
    pile.positions == [example.position] and identical(pile.smallest, example)
  }

  has_joined and every other: Split {
    other == split or identical(@by_split.get(other), earlier.by_split.get(other))
  }
}
