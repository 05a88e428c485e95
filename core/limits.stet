// What one call by the host may use, along with all of its sends.

import ./errors { Problem }

pub data Limits { max_depth: Size, max_registers: Size, max_steps: Size, max_text_bytes: Size }

// What one call has used so far.
pub type Budget {
  pub readonly limits: Limits,
  pub readonly steps: Size = 0,
  pub readonly text_bytes: Size = 0,
}
  claim @steps <= @limits.max_steps and @text_bytes <= @limits.max_text_bytes

pub inline fn Budget.new(limits: Limits) -> Budget { Budget { limits } }

pub inline fn Budget.take_steps(edit self, count: Size) fails Problem {
  claim succeeds == (old @steps + count <= @limits.max_steps)
  claim self == if succeeds { Budget { ..old self, steps: old @steps + count } } else { old self }

  if @steps + count > @limits.max_steps { fail :too_many_steps(@limits.max_steps) }
  @steps += count
}

pub inline fn Budget.take_text(edit self, bytes: Size) fails Problem {
  claim succeeds == (old @text_bytes + bytes <= @limits.max_text_bytes)
  claim self
    == if succeeds { Budget { ..old self, text_bytes: old @text_bytes + bytes } } else { old self }

  if @text_bytes + bytes > @limits.max_text_bytes { fail :too_much_text(@limits.max_text_bytes) }
  @text_bytes += bytes
}

// Nothing that was used is given back.
pub spec fn Budget.follows(self, earlier: Budget) -> Bool {
  @limits == earlier.limits and @steps >= earlier.steps and @text_bytes >= earlier.text_bytes
}
