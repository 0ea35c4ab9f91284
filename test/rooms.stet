// Runs the built server on a long chain, through 20 rooms that all spill into each other.
// slow/full_rooms.stet does the same at the largest size.
import ./support/driver

fn main() { driver.trace_a_chain(300, rooms: 20) }
