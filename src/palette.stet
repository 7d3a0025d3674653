// The styles that the screens share.
import extra/tui { Style }

pub const plain = Style {}
pub const strong = Style { bold: true }
pub const muted = Style { dim: true }
pub const officer = Style { color: :yellow }
pub const player = Style { color: :cyan }
pub const alarm = Style { color: :red, bold: true }
