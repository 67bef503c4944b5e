// The issue that's being edited.
import ./rules/sample { sample_issue }

pub var issue = sample_issue()
