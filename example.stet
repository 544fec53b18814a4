// One input with its answers, as a report shows it and a waiver sees it.

// An input that the versions disagreed on. Its position counts from 0, in the order that the inputs
// were given, and its size is by the caller's measure.
pub data Example<V: Key + Copy + Owned, I: Copy + Owned, O: Copy + Owned> {
  position: Int,
  size: Int,
  input: I,
  answers: Map<V, O>,
}
