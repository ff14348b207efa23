// The styles that several parts of the screen share.
import extra/tui { Style }

pub const muted = Style { dim: true }
pub const highlighted = Style { color: :yellow }
pub const prompting = Style { ..highlighted, bold: true }
