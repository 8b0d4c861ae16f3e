// What an exchange finds.

// The keys on which two maps disagree, as one side sees them. Each list is in order.
pub data Differences {
  only_here: List<List<u8>> = [],   // This side has the key, and the other doesn't.
  only_there: List<List<u8>> = [],  // The other side has the key, and this one doesn't.
  different: List<List<u8>> = [],   // Both have the key, with different values.
}

pub fn Differences.size(self) -> Int { @only_here.size + @only_there.size + @different.size }

// Returns the same differences as the other side sees them.
pub fn Differences.mirrored(take self) -> Differences {
  Differences { only_here: @only_there, only_there: @only_here, different: @different }
}

internal fn Differences.append(edit self, take more: Differences) {
  @only_here.append(more.only_here)
  @only_there.append(more.only_there)
  @different.append(more.different)
}

internal fn Differences.sort(edit self) {
  @only_here.sort()
  @only_there.sort()
  @different.sort()
}
