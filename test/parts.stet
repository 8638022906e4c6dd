// Plans drawn requests of 320,000 jobs in separate parts, each within a time limit.

import ../bench/draws

fn main() { draws.check([:separate_parts]) }
