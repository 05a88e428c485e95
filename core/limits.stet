// What one call by the host may use, along with all of its sends.

pub data Limits { max_depth: Size, max_registers: Size, max_steps: Size, max_text_bytes: Size }
