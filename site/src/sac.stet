// The spore sac, and the account of where its spores have gone.

pub const spores_at_first = 1000
pub const spores_in_a_puff = 20

// Other files can't write these counts, so only `strike` has to keep the claims true.
pub type Sac { pub readonly held: Int, pub readonly lost: Int, pub readonly beyond: Int }
  // Every spore is held, lost in leaves or beyond them, so no more are ever released than the sac
  // first held.
  claim @held >= 0 and @lost >= 0 and @beyond >= 0
  claim @held + @lost + @beyond == spores_at_first

pub fn Sac.full() -> Sac {
  claim result.held == spores_at_first

  Sac { held: spores_at_first, lost: 0, beyond: 0 }
}

// A raindrop hits the pore. Returns how many spores it puffs out.
pub fn Sac.strike(edit self, is_lost: Bool) -> Int {
  claim result == min(old @held, spores_in_a_puff) and @held == old @held - result
  claim @beyond == old @beyond + if is_lost { 0 } else { result }

  count = min(@held, spores_in_a_puff)
  @held -= count
  if is_lost { @lost += count } else { @beyond += count }
  count
}
