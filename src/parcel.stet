// All that's put away with a scarf, and the bytes of its file.
//
// A file is a heading, the parcel in Stet's own format, and a checksum of both.
import bytes { Bytes }
import crc
import ./circle { Circle, Seat }
import ./pace { Pace }

pub data Parcel { circle: Circle, pace: Pace, is_kept: Bool, seat: Seat, cursor: Size }

// Reading one tests the claims of every type in it, so a scarf that breaks a rule can't get in.
Parcel is Bytes { is_saved = true }

pub table Flaw | reason: Str {
  not_a_scarf  | "it isn't a scarf"
  damaged      | "it's cut short or damaged"
  breaks_rule  | "it holds a scarf that breaks a rule"
}

pub const heading = "Endless Valley Scarf\n"

const checksum_size = 8

fn seal(body: [u8]) -> List<u8> {
  var packed = concat([heading, body])
  packed.put_le64(crc.crc64(0, packed))
  packed
}

fn unseal(packed: [u8]) -> [u8] {
  if not packed.starts_with(heading) { fail Flaw.not_a_scarf }
  end = packed.size - checksum_size
  if end < heading.size or packed.le64(end) != crc.crc64(0, packed[..end]) { fail Flaw.damaged }
  packed[heading.size..end]
}

pub fn Parcel.pack(self) -> List<u8> { seal(bytes.encode(self)) }

pub fn unpack(packed: [u8]) -> Parcel {
  bytes.try_decode<Parcel>(unseal(packed)) else fail Flaw.breaks_rule
}

// A sound file is never taken for a damaged one.
pub proof fn seal_holds(body: [u8]) { claim unseal(seal(body)) == body }
