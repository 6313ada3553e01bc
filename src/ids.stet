import codec

// The store's own ids start with a counter, which would tell a field worker how much the others
// have entered.
pub fn random_id() -> Text { codec.hex(Random.bytes(12)) }
