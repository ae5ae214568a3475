// The pace is tested where it's applied, in workshop.tests and scenes/flooding.tests.
import tasks

// A test that sends many commands without a connection calls this before each, so none is refused.
pub fn wait_as_a_connection_would() { _ = tasks.sleep(per_connection.per / per_connection.n) }
