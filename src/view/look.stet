// The styles and notation that the parts of the screen share. Nothing is told by color alone.
import extra/tui { Style }

pub const plain = Style {}
pub const muted = Style { dim: true }
pub const strong = Style { bold: true }
pub const selected = Style { color: :cyan, bold: true }
pub const damaged = Style { color: :red, bold: true }
pub const warning = Style { color: :yellow }

pub fn hex(number: Int, width: Int = 2) -> Text { number.hex(width).upper_ascii() }
