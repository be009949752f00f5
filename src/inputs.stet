// The files that the operator opened. A file is only read through here, so none can be left out.
import io

// The file is kept open, since its name may change, and a new file can take a closed one's inode.
data Input { path: Path, file: io.File }

pub type Inputs { all: List<Input> }

pub fn Inputs.new() -> Inputs { Inputs { all: [] } }

spec fn Inputs.paths(self) -> [[u8]] { @all.map(input => input.path.bytes) }

// Reads a whole file, which is one of the inputs from then on.
pub fn Inputs.load(edit self, path: Path) -> List<u8> {
  claim never uses files except [io.open, io.File.read_all]
  claim before io.open(opened) { opened.bytes == path.bytes }
  claim if succeeds { @paths() == old @paths() + [path.bytes] }

  file = io.open(path)
  contents = file.read_all()
  @all.push(Input { path, file })
  contents
}

// Whether this path leads to one of them, or to whatever has its name now, as when an editor has
// saved the layout again.
pub fn Inputs.has(self, path: Path) -> Bool {
  claim never uses files except [files.read]
  claim if succeeds and not result {
    every input in @all { io.is_same_file(path, input.path) returned false }
  }

  found = io.stat(path)
  for input in @all {
    if found is some(target) and input.file.stat().is_same_file(target) { return true }
    if io.is_same_file(path, input.path) { return true }
  }

  false
}
