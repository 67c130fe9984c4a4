// Tallies an espresso machine's faults in half a kilobyte, and protects the serious ones when space
// runs out.

pub module
