// Why a message was refused.

pub type Refusal = repeated | damaged | invalid | ended
