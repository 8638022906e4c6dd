// Plans drawn requests of 320,000 jobs in separate parts, each within a time limit. The other
// kinds are in drawn_timetables.stet, so that neither script takes a minute.

import ./support/draws

fn main() { draws.check([:separate_parts]) }
