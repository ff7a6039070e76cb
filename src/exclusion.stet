// An entry in a member's private list of the people whom they've ruled out.

pub type ExclusionKey = (Text, Text)  // the list's owner, and then whom they've ruled out

pub data Exclusion { made_at: Moment }
