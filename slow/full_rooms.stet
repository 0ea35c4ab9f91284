// Runs the built server on a chain that fills the catalog, through 20 rooms that all spill into
// each other. Start it as you would full_catalog.stet.
import /test/support/driver

fn main() { driver.trace_a_chain(5_000, rooms: 20) }
