// Procedures that run backward, and save only the information that their steps destroy.

pub module
