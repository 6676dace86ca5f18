// Every stored record is in a frame: its size in 8 bytes, a CRC-32C of that size and the record in
// 4, and then the record. Numbers are little-endian.
import bytes { Bytes }
import crc

pub const header_size = 12

// Whether these bytes are exactly one undamaged frame.
pub spec fn is_intact(framed: [u8]) -> Bool {
  framed.size >= header_size
    and little_endian(framed[..8]) == framed.size - header_size
    and little_endian(framed[8..header_size])
      == crc.crc32c_of(crc.crc32c_of(0, framed[..8]), framed[header_size..])
}

// Whether they're an undamaged frame of this value.
pub spec fn holds<T: Bytes<bytes.Anywhere>>(framed: [u8], value: T) -> Bool {
  is_intact(framed) and bytes.spells(framed[header_size..], value)
}

pub fn wrap(record: [u8]) -> List<u8> {
  claim is_intact(result) and result[header_size..] == record

  var framed = List<u8>()
  framed.put_le64(u64(record.size))
  framed.put_le32(checksum(record))
  framed.extend(record)
  framed
}

// The size of the whole frame that begins with this header, if it's no more than `available`.
pub fn size(header: [u8], available: Size) -> Size? {
  claim if header.size == header_size {
    whole = header_size + little_endian(header[..8])
    if whole <= available { result is some(found) and found == whole } else { result is none }
  }

  record_size = try Size.of(try header.le64(0))
  if record_size > available - header_size { return none }
  header_size + record_size
}

// Returns the record, if these bytes are exactly one undamaged frame.
pub fn unwrap(framed: [u8]) -> [u8]? {
  claim if is_intact(framed) { result == framed[header_size..] } else { result is none }

  if size(framed, framed.size) != framed.size { return none }
  record = framed[header_size..]
  if framed.le32(8) != checksum(record) { return none }
  record
}

// It covers the size so that a run of zeros isn't a frame.
fn checksum(record: [u8]) -> u32 {
  crc.crc32c(crc.crc32c(0, u64(record.size).le_bytes()), record)
}

pub proof fn reads_back(record: [u8]) { claim unwrap(wrap(record)) == record }
