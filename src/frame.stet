// Every file of a store is made of frames: a payload's size, a checksum, and then the payload.
//
// The checksum also covers the file's key, and the frame's offset in it. So a frame is rejected
// anywhere but where it was written, as when a power cut exposes the blocks of a removed file.
//
// A page's key is its file's number, and the manifest's is 0. A log and its receipt share
// `Manifest.log_key`, which is a random salt, or the log's number in a store from before salts.
import crc

pub const header_size = 16

pub fn encode(payload: [u8], key: Size, offset: Size) -> List<u8> {
  var frame = List<u8>()
  frame.put_le64(u64(payload.size))
  frame.put_le64(checksum(payload, key, offset))
  frame.extend(payload)
  frame
}

// Returns the payload of the frame at an offset in a file's contents, if a whole one is there.
pub fn decode(contents: [u8], key: Size, offset: Size) -> [u8]? {
  size = try Size.of(try contents.le64(offset))
  expected = try contents.le64(offset + 8)
  payload = try contents.slice(offset + header_size, offset + header_size + size)
  if checksum(payload, key, offset) == expected { payload } else { none }
}

// Returns the payload of a file that's one frame and nothing else.
pub fn decode_file(contents: [u8], key: Size) -> [u8]? {
  payload = try decode(contents, key, 0)
  if header_size + payload.size == contents.size { payload } else { none }
}

// Returns the checksum that a file's first frame carries.
pub fn checksum_in(contents: [u8]) -> u64? { contents.le64(8) }

fn checksum(payload: [u8], key: Size, offset: Size) -> u64 {
  var sum: u64 = 0
  for number in [key, offset, payload.size] { sum = crc.crc64(sum, u64(number).le_bytes()) }
  crc.crc64(sum, payload)
}

test "a frame reads back where it was written, and nowhere else" (payload: List<u8>) {
  frame = encode(payload, 7, 0)
  expect decode(frame, 7, 0) == payload[..]
  expect decode(frame, 8, 0) is none
  expect decode(frame + frame, 7, frame.size) is none
}

test "zeros aren't a frame" { expect decode([0; 32], each(0..3), each(0..3)) is none }
