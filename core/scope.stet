// The generations that a search looks at.

// Every search stops before this generation. `late_has_them_all` in lull.stet says why it can.
pub const generation_limit: i128 = 1 << 114

// By this generation, an infinite word has either all of its matches or countless ones.
pub const late_generation: i128 = generation_limit - 1

pub type Generation = Int where it >= 0

// A search looks at one generation, or at all of an infinite word's.
pub type Scope = only(Generation) | all

pub spec fn Scope.has(self, generation: Int) -> Bool {
  if self is :only(number) { generation == number } else { generation >= 0 }
}

// The generation whose matches the search gives.
pub fn Scope.last(self) -> i128 {
  if self is :only(number) { i128(number) } else { late_generation }
}
