// Rounds of invitations are compared with a plain model in panel.tests.

// Lets memory.tests line up the pool without running a round.
pub fn line_size(state: State, today: Day) -> Int { line_up(state, today, today).size }
