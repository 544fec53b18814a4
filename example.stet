// One input with its answers, as a report shows it and a waiver sees it.

// An input that the versions disagreed on. Its position counts from 0, in the order that the inputs
// were given, and its size is by the caller's measure.
pub data Example<V: Key + Copy + Owned, I: Copy + Owned, O: Copy + Owned> {
  position: Int,
  size: Int,
  input: I,
  answers: Map<V, O>,
}

// The example has the input at its position, and that input's size.
internal spec fn Example.is_from(self, inputs: [I], measure: pure fn(I) -> Int) -> Bool {
  0 <= @position < inputs.size and identical(@input, inputs[@position]) and @size == measure(@input)
}
