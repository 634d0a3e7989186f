fn are_neighbors(a: Str, b: Str) -> Bool { neighbors(position_of(a)).has(position_of(b)) }

expect are_neighbors("A-09", "A-10") and are_neighbors("A10", "A-09")
expect are_neighbors("A-03", "B-03")
expect are_neighbors("RACK 2/4C", "RACK 2/4D")
expect not are_neighbors("A-03", "A-03")
expect not are_neighbors("A-03", "A-05")
expect not are_neighbors("A-03", "B-04")
expect not are_neighbors("DOCK", "DOCL")
expect not are_neighbors("9223372036854775807", "")
