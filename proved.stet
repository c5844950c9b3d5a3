// Has the prover check the rules about both sides at once, which no caller's code reaches.

import ./src/histories
import ./src/pairs

pub type History = histories.History
pub type Pair = pairs.Pair
