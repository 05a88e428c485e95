// Lets a test run in both forms of code.

import ../core/code_store { default_code_bytes }

// A `code_bytes` for each form, so the test runs twice. With 0, no chain has room to be packed.
pub fn plain_and_packed() -> Size { each(0, default_code_bytes) }
