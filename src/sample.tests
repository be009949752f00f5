// The example files, for other tests. examples/make_policies.py says how each record is damaged.
import ./dataset { Dataset }
import ./fixtures { file_of }

pub const layout_source: [u8] = embed "../examples/policy.cpy"
pub const bytes: [u8] = embed "../examples/policies.dat"

pub fn with_bytes(contents: [u8]) -> Dataset { file_of(layout_source.utf8_lossy(), contents) }
pub fn policies() -> Dataset { with_bytes(bytes) }
