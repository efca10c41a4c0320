// The sheet that's open, and what's worked out from it.
import ./rules/estimate { Estimate }
import ./rules/example

pub var sheet = example.parcel_network()
pub live figures = Estimate.of(@sheet)
