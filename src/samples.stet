// The rectangles that the lab has marked on a page, one on each line: KIND X Y WIDTH HEIGHT.
must not panic

import ./tiff { Extent, Length }

pub type Kind = parchment | old_ink | new_ink

type Offset = Int where 0 <= it <= tiff.max_bytes

pub data Sample { kind: Kind, x: Offset, y: Offset, width: Length, height: Length }

Sample is Shown {
  fn text(self) -> Text { "{@kind.name} {@x} {@y} {@width} {@height}" }
}

pub type Problem =
  | malformed(line: Int)
  | unknown_kind(line: Int)
  | off_page(line: Int, Extent)
  | two_kinds(x: Int, y: Int)

pub fn Problem.message(self) -> Text {
  match self {
    :malformed(line) =>
      "line {line}: expected KIND X Y WIDTH HEIGHT in whole pixels, with sizes of at least 1"
    :unknown_kind(line) => "line {line}: the kind must be parchment, old_ink or new_ink"
    :off_page(line, page) => "line {line}: the rectangle isn't inside the {page} page"
    :two_kinds(x, y) => "the pixel at {x} {y} is marked as two different kinds"
  }
}

pub fn Sample.is_inside(self, page: Extent) -> Bool {
  @x + @width <= page.width and @y + @height <= page.height
}

pub fn parse(text: Str, page: Extent) -> List<Sample> {
  // Only a release proves `must not panic`, but `stet prove` proves this.
  claim never panics

  claim if succeeds {
    every sample in result { sample.is_inside(page) }
  }

  var samples = List<Sample>()
  for index, line in text.trim_prefix("\u{feff}").lines() {
    (content, _comment) = line.cut('#')
    if content.is_blank() { continue }
    sample = parse_sample(content, index + 1)
    if not sample.is_inside(page) { fail Problem.off_page(index + 1, page) }
    samples.push(sample)
  }

  samples
}

fn parse_sample(content: Str, line: Int) -> Sample {
  [word, x, y, width, height] = content.words().list() else fail Problem.malformed(line)
  kind = Kind.from_name(word) else fail Problem.unknown_kind(line)
  rectangle(kind, x, y, width, height) else fail Problem.malformed(line)
}

fn rectangle(kind: Kind, x: Str, y: Str, width: Str, height: Str) -> Sample? {
  Sample {
    kind,
    x: try Offset.of(try x.to_int()),
    y: try Offset.of(try y.to_int()),
    width: try Length.of(try width.to_int()),
    height: try Length.of(try height.to_int()),
  }
}
