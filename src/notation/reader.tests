import ./diagram { draw }
import ./reading { read_position }

expect read_position(" \n# nothing\n") fails :no_position
expect read_position("f6\n\nf6") fails :at_line(3, :occupied(60))

test "damaged input is read or refused, without a panic" (at: u16, new_byte: u8?) {
  var input = "{draw(read_position("f6"))}2. swap 3. k11".into_bytes()
  index = Int(at) % input.size
  if new_byte is some(byte) { input[index] = byte } else { input.truncate(index) }
  _ = read_position(input.utf8_lossy()) catch e {
    expect not e.message().is_empty()
    return
  }
}
