// Hides the secrets in a JSON record, and puts them back when an edited copy of it returns.

pub module

import ./src/patterns
import ./src/rules

// Says what to hide. Make one with `Rule.secret` or `Rule.omit`.
pub type Rule = rules.Rule

// A rule's path couldn't be read.
pub type BadPath = patterns.BadPath
pub type Mistake = patterns.Mistake
