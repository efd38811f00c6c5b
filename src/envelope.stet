// People and addresses, as they're written on an envelope.
import json { Json }

pub type Name = Text where not it.is_blank() and it.char_count() <= 200
pub type Street = Text where not it.is_blank() and it.char_count() <= 200
pub type Postcode = Text where not it.is_blank() and it.char_count() <= 20

// `street` is all that tells a letterbox from the others in its postcode, including a flat's
// number.
pub data Address is Json { street: Street, postcode: Postcode }
