// Ready-made ways to propose simpler inputs. Each is an iterator that builds a proposal only when
// it's asked for one, since all the removals from a long input wouldn't fit in memory together.

// The stretches to remove from `total` items. The first is all of them, and each pass after that
// covers them with stretches half as long, down to single items.
type Stretches { total: Size, length: Size, start: Size = 0 } where length <= total

fn Stretches.new(total: Size) -> Stretches { Stretches { total, length: total } }

// Returns the start and the end of the next stretch.
fn Stretches.next(edit self) -> (Int, Int)? {
  if @start == @total {
    @start = 0
    @length = if @length > 1 { @length.ceil_div(2) } else { 0 }
  }

  if @length == 0 { return none }

  // A pass's last stretch overlaps the one before it. If it were left short instead, longer ones
  // could come after it.
  end = min(@start + @length, @total)
  @start = end
  (end - @length, end)
}

pub type ListRemovals<T: Copy + Owned> { items: List<T>, stretches: Stretches }

pub fn ListRemovals.new(take items: List<T>) -> ListRemovals<T> {
  ListRemovals { stretches: Stretches.new(items.size), items }
}

pub ListRemovals<T> is Iterator {
  fn next(edit self) -> List<T>? {
    (start, end) = try @stretches.next()
    @items[..start] + @items[end..]
  }
}

// `offsets` has the byte at which each character starts, and then the text's size.
pub type TextRemovals { text: Text, offsets: List<Int>, stretches: Stretches }

pub fn TextRemovals.new(take text: Text) -> TextRemovals {
  var offsets: List<Int> = [0]
  for char in text.chars { offsets.push(offsets[offsets.size - 1] + char.utf8_size()) }
  TextRemovals { stretches: Stretches.new(offsets.size - 1), text, offsets }
}

pub TextRemovals is Iterator {
  fn next(edit self) -> Text? {
    (start, end) = try @stretches.next()
    @text[..@offsets[start]] + @text[@offsets[end]..]
  }
}

pub type InOrder<I: Copy + Owned> { inputs: List<I>, at: Size = 0 }

pub fn InOrder.new(take inputs: List<I>) -> InOrder<I> { InOrder { inputs } }

pub InOrder<I> is Iterator {
  fn next(edit self) -> I? {
    input = try @inputs.get(@at)
    @at += 1
    copy input
  }
}
