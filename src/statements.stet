// Splits the bytes of a Wavefront OBJ file into statements. This is all that has to know about line
// endings, comments and continued lines.
import ./problems { Invalid }

pub type Kind = position | spot | face | photograph | library | map | dropped | blank | unknown

fn kind_of(keyword: [u8]) -> Kind {
  match keyword {
    "v" => :position
    "vt" => :spot
    "f" => :face
    "usemtl" => :photograph
    "mtllib" => :library
    "usemap" => :map
    // These say nothing about the shape of a face or its place on a photograph.
    "vn" | "vp" | "g" | "o" | "s" | "mg" | "l" | "p" | "maplib" => :dropped
    "" => :blank
    else => :unknown
  }
}

// `rest` is what follows the keyword, and `line` is where the statement begins.
pub data Statement { kind: Kind, rest: [u8], line: Int }

const byte_order_mark = "\u{feff}"

pub type Splitter {
  lines_read: Int = 0,
  pub readonly first_line: Int = 1,  // This is where the latest statement begins.
  is_continued: Bool = false,

  // These are what a continued statement has so far.
  begun: Kind = :blank,
  rest: List<u8> = [],
}

pub fn Splitter.new() -> Splitter { Splitter {} }

// Takes the text up to and including an LF, or else the rest of the file, and passes on each
// statement that it finishes. A bare CR ends a line too, or a comment could swallow a face.
pub fn Splitter.add_lines<E>(edit self, text: [u8], handle: fn(Statement) fails E) {
  var left = text.trim_end()
  is_ended = text[left.size..].any(byte => byte is '\n' | '\r')
  if @lines_read == 0 { left = left.strip_prefix(byte_order_mark) else left }
  while left.cut('\r') is (line, some(later)) {
    @add_line(line, is_ended: true, handle: handle)
    left = later
  }

  @add_line(left, is_ended, handle)
}

pub fn Splitter.finish(self) {
  if @is_continued {
    fail Invalid { line: @first_line, problem: :unfinished_line }
  }
}

fn Splitter.add_line<E>(edit self, written: [u8], is_ended: Bool, handle: fn(Statement) fails E) {
  @lines_read += 1
  line = Line.of(written.trim(), @begun)
  @check(line, is_ended)
  if not @is_continued { @first_line = @lines_read }
  @is_continued = line.is_continued

  // Nearly every statement is one line, and needn't be copied.
  if @begun is :blank and not line.is_continued {
    return handle(Statement { kind: line.kind, rest: line.rest, line: @first_line })
  }

  @gather(line)
  if not line.is_continued {
    (kind, rest) = (replace(edit @begun, :blank), replace(edit @rest, []))
    handle(Statement { kind, rest, line: @first_line })
  }
}

// Refuses a line that may be only part of what was written, or that would be lost in the statement
// before it.
fn Splitter.check(self, line: Line, is_ended: Bool) {
  if not is_ended and (line.kind is not :blank or line.is_continued) {
    fail Invalid { line: @lines_read, problem: :cut_short }
  }

  if @begun is not :blank and line.kind is not :blank | :unknown {
    fail Invalid { line: @lines_read - 1, problem: :swallows_next }
  }
}

fn Splitter.gather(edit self, line: Line) {
  if @begun is :blank {
    @begun = line.kind
    @rest = line.rest
  } else {
    @rest.push(' ')
    @rest.extend(line.text)
  }
}

// `text` is a line without its comment, or the backslash that continues it. `kind` and `rest` are
// what that would be if it began a statement.
data Line { text: [u8], kind: Kind, rest: [u8], is_continued: Bool }

// `written` is trimmed, and `begun` is the kind of statement that it continues, if any.
fn Line.of(written: [u8], begun: Kind) -> Line {
  from written

  (before_mark, after_mark) = written.cut('#')
  word = before_mark[..(before_mark.find_where(byte => byte.is_space()) else before_mark.size)]
  meant = if after_mark is none {
    written
  } else {
    without_comment(written, before_mark, if begun is :blank { kind_of(word) } else { begun })
  }

  text = meant.strip_suffix("\\") else meant
  keyword = text.first_items(word.size)  // The word may have lost its backslash.
  rest = text[keyword.size..]

  // A # that wasn't a comment is part of the word.
  kind: Kind = if rest.starts_with("#") { :unknown } else { kind_of(keyword) }
  Line { text, kind, rest, is_continued: text.size < meant.size }
}

// `before_mark` is the line up to its first #, whose meaning depends on the kind of statement.
fn without_comment(line: [u8], before_mark: [u8], kind: Kind) -> [u8] {
  from line, before_mark

  match kind {
    // Exporters write names such as "Material #25", so a name can't be followed by a comment.
    :photograph | :library | :map => line
    // Some write a failed number as -1.#IND00. Its # is kept, so that it isn't taken for -1.
    :position | :spot if before_mark.ends_with(".") => line[..before_mark.size + 1]
    else => before_mark.trim_end()
  }
}
