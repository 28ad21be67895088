// Amounts of upstream bandwidth, for one terminal and for a whole network.

pub const max_terminals = 128

// An amount of upstream bandwidth in one frame, in grant units.
pub type Units = u32

// An amount for each terminal, by its slot in the network.
pub type Amounts = [Units; max_terminals]
