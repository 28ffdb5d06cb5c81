// A chance, as the options give it.
import random { Rng }

pub type Percent = Int where 0 <= it <= 100

// Draws whether something with this chance happens.
pub fn happens(edit rng: Rng, chance: Percent) -> Bool { rng.below(100) < chance }
