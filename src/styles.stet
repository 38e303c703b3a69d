// The screen's colors. Whatever a color says is also said in words.
import extra/tui { Style }

pub const plain = Style {}
pub const strong = Style { bold: true }
pub const muted = Style { dim: true }
pub const prompt = Style { color: :cyan, bold: true }
pub const hint = Style { color: :cyan }
pub const good = Style { color: :green }
pub const caution = Style { color: :yellow }
pub const bad = Style { color: :red, bold: true }
