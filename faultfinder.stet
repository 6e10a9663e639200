// Infers which nodes of a supply tree have failed, from reports of what is and isn't working.

pub module
