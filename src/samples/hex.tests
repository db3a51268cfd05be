import codec

pub fn from_hex(hex: Str) -> List<u8> { codec.from_hex(hex) else panic("that isn't hex") }
