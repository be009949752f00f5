// The example files, for other tests. examples/make_policies.py says how each record is damaged.
import ./charset
import ./copybook/copybook
import ./dataset { Dataset }

pub const layout_source: [u8] = embed "../examples/policy.cpy"
pub const bytes: [u8] = embed "../examples/policies.dat"

pub fn with_bytes(contents: [u8]) -> Dataset {
  Dataset.new(contents, copybook.parse(layout_source.utf8_lossy()), charset.cp037())
}

pub fn policies() -> Dataset { with_bytes(bytes) }
