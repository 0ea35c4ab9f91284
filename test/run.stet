// Runs the built server on a long chain. slow/full_catalog.stet does the same at the largest size.
import ./support/driver

fn main() { driver.trace_a_chain(300) }
