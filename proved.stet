// Nothing here runs. `stet add` only copies a proved.stet that's at a package's top, so this one
// stands here to let users prove the laws in proofs/ for themselves.

part proofs/laws

import ./holepool { Cursor, Handle, Pool, RestoreError }
import ./save_format
