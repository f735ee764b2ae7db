# reversible
Composes reversible steps, branches and loops over your own state into procedures that can run backward, saving only the information that a step destroys.
