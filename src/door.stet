// How often a room can be joined. Everyone seated is told of each join, and of the start and the
// departure that may follow, so without a limit a stranger could overflow their outboxes.

const max_joins = 10
const period = 60s

// `history` has the time of every join, and `latest` has those that can still matter.
pub type Door {
  latest: List<MonotonicTime> = [],
  pub readonly history: ProofOnly<List<MonotonicTime>> = proof_only([]),
}
  claim @latest == @history[max(@history.size - max_joins, 0)..]

  // No 60 seconds hold more than ten joins.
  claim every i in 10..@history.size { @history[i] - @history[i - 10] > 60s }

pub fn Door.new() -> Door { Door {} }

pub fn Door.is_open(self, now: MonotonicTime) -> Bool {
  claim result == (@history.size < 10 or now - @history[@history.size - 10] > 60s)

  @latest.size < max_joins or now - @latest[0] > period
}

pub fn Door.admit(edit self, now: MonotonicTime) {
  proved require @is_open(now)
  claim @history == old @history + [now]

  if @latest.size == max_joins { @latest.remove(0) }
  @latest.push(now)
  @history = proof_only(@history + [now])
}
