// Names and lengths. Each one's range is part of its type, so it's checked once, where it comes in.

// A boat, a gauge or a landing. It's one word in the protocol.
pub type Name = Text
  where 1 <= it.size <= 40 and it.bytes.all(is_name_byte), "must be 1 to 40 of a-z, 0-9, _ and -"

fn is_name_byte(byte: u8) -> Bool { byte is 'a'..='z' | '0'..='9' | '_' | '-' }

pub type Meters = Decimal(2)

// The river's surface above a gauge's own zero.
pub type Height = Meters where -100 <= it <= 500

// From the surface to the bed, as a boat measures it.
pub type Depth = Meters where 0 <= it <= 200
