// The promises under "What's proved" in README.md, stated about what the package returns. This
// module is only here for its proofs.
//
// Each file in theorems/ begins with its definitions, and then has its theorems in README.md's
// order. Search for "Promise:" to list them. The promises on refusals, on `participant_count` and
// that every call ends are claims on the calls themselves, in round_robin.stet.
part theorems/schedules, theorems/grounds, theorems/requests

// These are only steps on the way, so you needn't read them to see what's proved.
part proofs/proved/rounds
part proofs/proved/sides
part proofs/proved/fewest
part proofs/proved/grounds
part proofs/proved/requests

import ./request_checking
import ./circle { Stage }
import ./order
import ./round_robin { Ground, League, Round, round_at, rounds, rounds_per_cycle, turns }
import ./sharing
