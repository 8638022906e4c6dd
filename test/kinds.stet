// Plans drawn timetables, shifts and depots of 80,000 jobs, each within a time limit.

import ../bench/draws

fn main() { draws.check([:timetable, :two_shifts, :depot]) }
