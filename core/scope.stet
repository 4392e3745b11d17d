// The generations that a search looks at.

// Every search stops before this generation. `late_has_them_all` in lull.stet says why it can.
pub const generation_limit: i128 = 1 << 114

// By this generation, an infinite word has either all of its matches or countless ones.
pub const late_generation: i128 = generation_limit - 1
