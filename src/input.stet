// Cuts a file or a stream into pieces of whole lines, and reads them on every core.
import cli
import cores
import io
import ./history { Window }
import ./piece { Piece }
import ./trace { Invalid, Parser, Workload }

// A piece and what's read from it fit in a core's own cache.
const piece_bytes = 256 << 10

pub fn load(file: cli.FileOrDash, window: Window) -> Workload {
  read(file.path(), piece_bytes).finish(window)
}

type Reading = parsed(Parser) | invalid(Invalid)

// The file is opened once and mustn't change, so that all the lines come from one version of it.
fn read(path: Path?, piece_size: Size) -> Parser {
  opened = if path is some(name) { io.open(name) } else { io.open_stdin() }
  file = opened else return read_in_order(io.stdin(), piece_size)
  if file.stat().kind is not :file { return read_in_order(file.reader(), piece_size) }

  // A change can break a line, so a bad line is only reported if there was no change.
  reading = file.fail_if_changed(() => {
    Reading.parsed(read_file(file, piece_size)) catch Invalid(invalid) { Reading.invalid(invalid) }
  })

  match take reading {
    :parsed(parser) => parser
    :invalid(invalid) => fail invalid
  }
}

fn read_file(file: io.File, piece_size: Size) -> Parser {
  size = file.size()
  if size <= piece_size { return read_in_order(file.reader(), piece_size) }
  cores.fold(
    List.filled_by(size.ceil_div(piece_size), at => at * piece_size),
    :in_order,
    Parser.new(),
    start => read_piece(file, start, min(start + piece_size, size), size),
    (edit all, take piece) => all.add(piece),
  )
}

fn read_in_order(take reader: io.Reader, piece_size: Size) -> Parser {
  // A small input isn't worth starting threads for.
  var parser = Parser.new()
  first = next_lines(edit reader, piece_size) else return parser
  parser.add(Piece.new(first))
  if reader.fill(1) == 0 { return parser }

  cores.fold_stream(
    reader,
    (edit rest) => next_lines(edit rest, piece_size),
    :in_order,
    parser,
    lines => Piece.new(lines),
    (edit all, take piece) => all.add(piece),
  ).0
}

// Returns the next `size` bytes and the rest of their last line, or none if the input has ended.
fn next_lines(edit reader: io.Reader, size: Size) -> List<u8>? {
  var lines = List<u8>()
  lines.reserve(size + size / 16)
  while lines.size < size and reader.fill(1) > 0 {
    count = min(reader.buffered().size, size - lines.size)
    lines.extend(reader.buffered()[..count])
    reader.skip(count)
  }

  if lines.size == size and reader.read_until('\n') is some(rest) {
    lines.extend(rest)
    lines.push('\n')
  }

  if lines.is_empty() { none } else { lines }
}

// Reads the lines that begin at an offset from `start` up to `end`.
fn read_piece(file: io.File, start: Size, end: Size, file_size: Size) -> Piece {
  // A line begins at `start` if the byte before it ends one. Most last lines end within the margin.
  from = max(start - 1, 0)
  margin = (end - start).ceil_div(32)
  var bytes = read_range(file, from, min(end + margin, file_size))
  first = if start > 0 { bytes.find_or_end('\n') + 1 } else { 0 }
  if from + first >= end { return Piece {} }
  var last = end - 1 - from
  loop {
    last += bytes[last..].find_or_end('\n')
    at = from + bytes.size
    if last < bytes.size { return Piece.new(bytes[first..last + 1]) }
    if at == file_size { return Piece.new(bytes[first..]) }
    bytes.append(read_range(file, at, min(at + end - start, file_size)))
  }
}

// Fails as a Reader does if the file has become shorter.
fn read_range(file: io.File, start: Size, end: Size) -> List<u8> {
  file.read_exact(start, end - start) else fail file.error(:busy)
}
