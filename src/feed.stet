// Follows a text file that another program appends to, as `tail -F` does.
import io

// `offset` is the end of the last whole line that has been read.
pub type Feed { file: io.Stat? = none, offset: Size = 0, line_count: Size = 0 }

pub fn Feed.new() -> Feed { Feed {} }

// Passes on each new line with its number. A line isn't read until its newline has been written,
// since "Fig 2" may be the start of "Fig 27.4".
pub fn Feed.read_new(edit self, path: Path, handle: fn(Size, [u8])) {
  stat = io.stat(path) else fail io.error(path, :missing)
  if stat.kind is not :file { fail io.error(path, :not_file) }
  if @file == some(stat) { return }

  file = io.open(path)
  if not (@file is some(known) and known.is_same_file(stat) and stat.size > known.size) {
    self = Feed.new()  // It has been replaced, cut or rewritten.
  }

  var line = List<u8>()
  file.read_with(
    at: @offset,
    piece => for byte in piece {
      if byte != '\n' {
        line.push(byte)
        continue
      }

      @offset += line.size + 1
      @line_count += 1
      handle(@line_count, line)
      line.clear()
    },
  )
  @file = stat
}
