// Runs a ground station's handlers after each downlink pass.

pub module
