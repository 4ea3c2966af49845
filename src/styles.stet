// How verdicts look on every screen. Each has a mark as well as a color, for screens with none.
import extra/tui { Style }
import ./episodes { Verdict }

pub const muted = Style { dim: true }
pub const strong = Style { bold: true }

pub table of_verdict(verdict: Verdict) -> Style {
  :held      => Style { color: :green }
  :failed    => Style { color: :red }
  :undecided => Style { color: :yellow }
}

pub table mark(verdict: Verdict) -> Str {
  :held      => "+"
  :failed    => "x"
  :undecided => "?"
}
