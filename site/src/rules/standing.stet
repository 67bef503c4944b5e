// Whether an issue can go to the printer. The stamp, the heading and every copy of the contents go
// by this, so that they can't disagree.
import ./flatplan { empty_pages_of }
import ./issue { Issue }
import ./layout { lay_out }
import ./problems { count_problems, is_problem_free }

// Empty pages aren't problems, and are only mentioned once there are none of those.
pub type Standing = faulty(problems: Int) | unfilled(pages: Int) | final

pub fn standing_of(issue: Issue) -> Standing {
  claim match result {
    :faulty(problems) => problems == count_problems(issue) and problems > 0
    :unfilled(pages) => is_problem_free(issue) and pages == empty_pages_of(issue).size and pages > 0
    :final => is_problem_free(issue) and empty_pages_of(issue).is_empty()
  }

  problems = count_problems(issue)
  if problems > 0 { return :faulty(problems) }

  pages = empty_pages_of(issue).size
  if pages > 0 { :unfilled(pages) } else { :final }
}

// An issue with no items and no bundles has nothing wrong with it, and nothing to pass.
pub fn is_passed(issue: Issue) -> Bool {
  claim result
    == (is_problem_free(issue) and empty_pages_of(issue).is_empty() and not issue.items.is_empty())

  // The printer is never sent a page with nothing on it.
  claim if result {
    every page in lay_out(issue) {
      page.holds is :part(at, _) and issue.items[at].kind != :empty
    }
  }

  standing_of(issue) == :final and not issue.items.is_empty()
}

pub fn Standing.heading(self) -> Text {
  match self {
    :faulty(problems) => problems.with_noun("problem", "problems")
    :unfilled(pages) => "{pages.with_noun("page", "pages")} still empty"
    :final => "No problems"
  }
}

// The warning that goes with the contents, whether they're shown, printed or copied.
pub fn draft_line(issue: Issue) -> Text? {
  claim (result is none) == (is_problem_free(issue) and empty_pages_of(issue).is_empty())
  claim if result is some(line) { line.starts_with("Draft") }

  standing = standing_of(issue)
  match standing {
    :faulty(_) => "Draft: with {standing.heading()} to fix, these numbers may change."
    :unfilled(_) => "Draft: with {standing.heading()}, these numbers may change."
    :final => none
  }
}
