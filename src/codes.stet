// The code on a thermostat's screen, which shows that whoever enters it is standing in the home.
import codec
import sha256

pub const lifetime = 10m

// Crockford's base 32, which leaves out the letters that are easily misread.
const alphabet = "0123456789ABCDEFGHJKMNPQRSTVWXYZ"

pub data ScreenCode { hash: Text, expires_at: Moment }

// Returns 60 random bits, as in 7K2M-X9QD-4HTB. A guess is tried against every thermostat at once,
// so a short PIN wouldn't do.
pub fn generate() -> Text {
  var code = ""
  for position, byte in Random.bytes(12) {
    if position > 0 and position % 4 == 0 { code.push('-') }
    code.push(alphabet[Int(byte) % 32])
  }

  code
}

// Case, spaces and hyphens make no difference, and O, I and L are taken for the digits.
pub fn hash(typed: Str) -> Text {
  plain = typed.upper_ascii().replace("-", "").replace(" ", "")
  codec.hex(sha256.sha256(plain.replace("O", "0").replace("I", "1").replace("L", "1")))
}

expect hash("7k2m x9qd 4hol") == hash("7K2M-X9QD-4H01")
expect hash("7K2M-X9QD-4H02") != hash("7K2M-X9QD-4H01")
