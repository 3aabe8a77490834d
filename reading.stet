// A reading is one tone's echo, and the reference that corrects it. A window, a brightness and an
// observation are each worked out from one.

import ./attenuator { Echo }
import ./reference { Reference }
import ./unwrap { slot_count }

pub data Reading { echo: Echo, internal: Reference }

// A reading for each tone, from coarse to fine.
pub type Readings = [Reading; slot_count]
