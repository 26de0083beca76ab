// The name of a batch or of a recipe. It's one word of the protocol, so it has no spaces.
pub type Name = Text where is_name(it), "must be 1 to 64 printable ASCII characters, with no spaces"

fn is_name(text: Str) -> Bool { 1 <= text.size <= 64 and text.bytes.all(c => c is '!'..='~') }

// A name is free again once its batch has ended, so it takes a serial number to say which batch.
pub data BatchId { name: Name, serial: Int }
