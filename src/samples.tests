// A store that the first version of the program wrote, before there were ids. Never make it again
// with a later one.
pub const first_format = embed "samples/first_format/"

pub fn first_format_log() -> List<u8> {
  (first_format.first_where(file => file.0 == "log") else panic("no log")).1
}
