// Why a job history or a glossary can't be used.

pub data Problem { line: Int, message: Text }

// The problems are in the order of their lines.
pub data Refused { problems: List<Problem> }

pub fn refuse_if_any(problems: [Problem]) {
  if not problems.is_empty() {
    fail Refused { problems: problems.sorted_by(problem => problem.line) }
  }
}
