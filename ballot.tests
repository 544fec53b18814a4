test judge {
  // Three strangers.
  [0, 1, 2], [[0, 2], [1]]               => :outliers([1])
  [0, 1, 2], [[0], [1], [2]]             => :tie

  // Versions 0 and 1 are relatives. They can't outvote 2, but either can side with it.
  [0, 0, 2], [[0, 1], [2]]               => :tie
  [0, 0, 2], [[0, 2], [1]]               => :outliers([1])
  [0, 0, 2], [[0], [1], [2]]             => :unconfirmed

  // A panel that's all one family never blames anyone.
  [0, 0, 0], [[0, 1], [2]]               => :unconfirmed
  [0, 0], [[0], [1]]                     => :tie

  [0, 1, 2, 3], [[0, 1], [2, 3]]         => :tie
  [0, 1, 2, 3], [[0], [1, 3], [2]]       => :outliers([0, 2])
  [0, 1, 2, 3, 4], [[0, 1], [2, 3], [4]] => :tie

  // Three relatives lose to two strangers.
  [0, 0, 0, 3, 4], [[0, 1, 2], [3, 4]]   => :outliers([0, 1, 2])

  // A family's vote goes with most of its members, and to nobody if it's evenly divided.
  [0, 0, 0, 3, 4], [[0, 1, 3], [2, 4]]   => :outliers([2, 4])
  [0, 0, 2, 3], [[0, 2], [1, 3]]         => :tie

  [0, 1, 2], [[0, 1], [1, 2]]            => :overlap
}

test votes {
  [0, 1, 2], [0, 1, 2] => 3
  [5, 5, 2], [0, 1, 2] => 2
  [5, 5, 2], [0, 1]    => 1
  [5, 5, 2], [1]       => 0
  [5, 2, 5, 5], [2, 3] => 1
}
