// What all the generators of random models share.

import random { Rng }

pub fn pick(edit rng: Rng, words: [Text]) -> Text { words[rng.below(words.size)] }
