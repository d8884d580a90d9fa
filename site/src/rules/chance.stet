// Where the page's random seeds come from.

// There are so many that two draws are as good as never the same.
const seed_count = 1 << 48

pub fn new_seed() -> Int { Random.below(seed_count) }
