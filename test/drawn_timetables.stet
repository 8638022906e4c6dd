// Plans drawn timetables, shifts and depots of 80,000 jobs, each within a time limit. Separate
// parts are in drawn_parts.stet, so that neither script takes a minute.

import ./support/draws

fn main() { draws.check([:timetable, :two_shifts, :depot]) }
