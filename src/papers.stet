// Ballot papers, and the elections that they're for.

const election_letters = ascii_set("abcdefghijklmnopqrstuvwxyz0123456789_")

// An election's code, such as "senate". Booths are matched by it, so it has just one spelling.
pub type Election = Text
  where 1 <= it.size <= 40 and it.skip(0, election_letters) == it.size,
    "must be 1 to 40 of a-z, 0-9 and _"
