// Bytes that are being written. Unlike a List, a buffer lends out the space past its end, so that a
// writer can store whole words and vectors there, and then keep just the bytes that it needs.

pub type Buffer { space: List<u8> = [], pub readonly size: Size = 0 } where size <= space.size

pub fn Buffer.new() -> Buffer { Buffer {} }

pub fn Buffer.bytes(self) -> [u8] { @space[..@size] }

// Lends `write` this many bytes, which may hold anything, and keeps as many as it returns.
pub inline fn Buffer.append_by(edit self, room: Size, write: fn(edit [u8]) -> Size) {
  if @size + room > @space.size { @grow(room) }
  @size += write(edit @space[@size..@size + room])
}

pub fn Buffer.has_room(self, room: Size) -> Bool { @size + room <= @space.size }

// Like `append_by`, with no call to make room, which would cost the caller its registers.
pub inline fn Buffer.append_in_room(edit self, room: Size, write: fn(edit [u8]) -> Size) -> Size {
  added = write(edit @space[@size..@size + room])
  @size += added
  added
}

fn Buffer.grow(edit self, room: Size) { @space.grow_to(@size + room + min(@size, 4096), 0) }

pub fn Buffer.extend(edit self, bytes: [u8]) {
  claim @bytes() == (old self).bytes() + bytes

  @append_by(bytes.size, (edit room) => {
    room.copy_from(bytes)
    bytes.size
  })
}

pub fn Buffer.truncate(edit self, size: Size) {
  require size <= @size

  @size = size
}
