// Every limit on how far one part may go into another, in millimeters, from the shallowest to the
// deepest. The claims at the end say how they have to be ordered, and why.

// The limits of a check that covers every moment. It finds each overlap that's deeper than
// `always_found`, and none that's shallower than `never_found`. One in between may go either way.
// Without that margin, the check could go on halving its stretches of time forever.
pub data Depths { never_found: F64, always_found: F64 } where never_found < always_found

// A clash is only reported once its parts have been found this deep in a whole pose.
pub const confirmed_clash: F64 = 0.0004

// Parts may touch, as folded panels do. Any deeper at a sample, planning counts them as clashing.
pub const touching: F64 = 0.0005

// Any deeper at a sample, the final check counts them as overlapping.
pub const overlapping: F64 = 0.001

// Between samples, in the order of moves made one at a time. Parts may only touch there too.
pub const in_order = Depths { never_found: 0.0009, always_found: overlapping }

// At every mix of speeds, for a start that's being tried. A wide margin is quicker to settle.
pub const in_trial = Depths { never_found: overlapping, always_found: 0.09 }

// Between samples and at every mix of speeds, in the finished schedule.
pub const in_schedule = Depths { never_found: 0.0999, always_found: 0.1 }

// Planning rounds differently from the final check. So what it finds has to be deep enough for that
// to confirm, and what it accepts has to be shallow enough for that to accept too.
claim 0 < confirmed_clash < touching < overlapping

// A graze in the order makes the step finer, so it has to be one that a finer search would see.
// And no overlap that the final check would refuse at a sample may hide between two.
claim touching < in_order.never_found and in_order.always_found <= overlapping

// A start isn't found to overlap for what its order allows, and one that's accepted passes the
// check of the finished schedule.
claim in_order.always_found <= in_trial.never_found
claim in_trial.always_found < in_schedule.never_found
