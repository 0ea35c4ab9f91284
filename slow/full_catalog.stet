// Runs the built server on a chain that fills the catalog, which takes eight minutes. Start it in
// an empty folder, with the server's path in PROGRAM, a free port in PORT, and its address in URL.
import /test/support/driver

fn main() { driver.trace_a_chain(5_000) }
