// The random secrets that let a caller or a referee in. Only their digests are saved.
import codec
import sha256

pub type Digest = [u8; 32]

pub fn generate() -> Text { codec.hex(Random.bytes(16)) }

pub fn digest(secret: Str) -> Digest { sha256.sha256(secret) }
