// How verdicts look on every screen.
import extra/tui { Style }
import ./episodes { Verdict }

pub const muted = Style { dim: true }
pub const accent = Style { color: :cyan }
pub const strong = Style { bold: true }

pub table of_verdict(verdict: Verdict) -> Style {
  :held      => Style { color: :green }
  :failed    => Style { color: :red }
  :undecided => Style { color: :yellow }
}
