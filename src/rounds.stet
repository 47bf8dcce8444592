// What rounds of invitations, rounds of retirements and rotations have in common.
import json { Json }

// Other writers wait for a change, so one round changes at most this many households.
pub const max_round = 5_000

pub type RoundSize = Int where 1 <= it <= max_round

// A reply with the ids of the households that were changed, in the order that they were chosen.
pub data ChangedHouseholds { households: List<Text> }
pub ChangedHouseholds is Json
