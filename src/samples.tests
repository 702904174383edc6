// Plans that several modules' tests use.

import ./plan { Plan }
import ./plan_file

// Two camps, whose roads merge onto a bridge that's no wider than either of them.
pub const merge: Str = embed "../test/plans/merge.json"

// Two camps, whose groups only meet if one of the two gates is closed.
pub const two_gates: Str = embed "../test/plans/two-gates.json"

// Replaces pieces of a plan's text, each of which has to be there exactly once.
pub fn edited(source: Str, edits: [(Str, Str)]) -> Text {
  var text: Text = source
  for (before, after) in edits {
    if text.count(before) != 1 { panic("an edit has to match once") }
    text = text.replace(before, after)
  }

  text
}

pub fn plan_of(source: Str, edits: [(Str, Str)] = []) -> Plan {
  plan_file.read(edited(source, edits)) catch _ { panic("a sample is a valid plan") }
}

// Replaces `"groups"` in a sample, to give it a prayer. `more` has any other fields, each after a
// comma.
pub fn prayer(start: Str, end: Str, more: Str = "") -> Text {
  `"prayers": [{"name": "Dhuhr", "start": "`
    + start
    + `", "end": "`
    + end
    + `"`
    + more
    + `}], "groups"`
}
