// How a nomination's supporters are counted.

pub const max_names = 500

pub type Required = Int where 1 <= it <= max_names, "Choose a number from 1 to 500."

// A nomination needs `heads` confirmed supporters, from `branches` different branches.
pub data Requirements { heads: Required, branches: Required }
