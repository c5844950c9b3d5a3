// Has the prover check the rules about both sides at once, which no caller's code reaches.

import ./src/pairs

pub type Pair = pairs.Pair
