// A page is a folder of aligned photographs, one for each color of light. Each is called a band.
import io
import ./tiff { Extent, Layout }

// One row of pixels: a list of levels for each band.
pub type Row = List<List<u16>>

pub type Problem =
  | too_few_photographs(found: Int)
  | unreadable(name: Text, tiff.Problem)
  | mismatched(name: Text, Extent, others: Extent)

pub fn Problem.message(self) -> Text {
  match self {
    :too_few_photographs(found) =>
      "telling two inks apart takes at least 2 photographs named *.tif, and it has {found}"
    :unreadable(name, problem) => "{name}: {problem.message}"
    :mismatched(name, extent, others) => "{name} is {extent}, but the first photograph is {others}"
  }
}

type Band { name: Text, file: io.File, layout: Layout }

pub type Page { pub readonly extent: Extent, bands: List<Band> }
  claim every band in @bands { band.layout.extent == @extent }

pub fn open(folder: Path) -> Page {
  names = io.list_names(folder).filter(is_photograph)
  if names.size < 2 { fail Problem.too_few_photographs(names.size) }
  bands = names.map(name => open_band(folder, name))
  extent = bands[0].layout.extent
  if bands.first_where(band => band.layout.extent != extent) is some(odd) {
    fail Problem.mismatched(odd.name, odd.layout.extent, extent)
  }

  Page { extent, bands }
}

// A Mac leaves files such as ._365nm.tif on shared disks, and those aren't photographs.
fn is_photograph(name: Text) -> Bool {
  not name.starts_with(".")
    and (name.ends_with_no_case_ascii(".tif") or name.ends_with_no_case_ascii(".tiff"))
}

fn open_band(folder: Path, name: Str) -> Band {
  file = io.open("{folder}/{name}")
  layout = tiff.read_layout(
    file.size(),
    (at, size) => file.read_exact(at, size),
  ) catch tiff.Problem(problem) {
    fail Problem.unreadable(name, problem)
  }

  Band { name, file, layout }
}

pub fn Page.band_names(self) -> List<Text> { @bands.map(band => band.name) }

// The highest level that each band's file can hold.
pub fn Page.full_scales(self) -> List<u16> { @bands.map(band => band.layout.depth.full_scale) }

pub fn Page.row(self, y: Size) -> Row {
  var found = Row()
  @each_row(y, y + 1, (_, row) => { found = row })
  found
}

// Visits the rows from `top` up to `bottom`, with only one of them in memory.
pub fn Page.each_row<E>(self, top: Size, bottom: Size, visit: fn(Size, Row) fails E) {
  require bottom <= @extent.height

  var row = @bands.map(_ => List<u16>.filled(@extent.width, 0))
  var buffer = List<u8>.filled(2 * @extent.width, 0)
  for y in top..bottom {
    for i, band in @bands {
      edit bytes = buffer[..band.layout.row_bytes()]
      if band.file.read_at(band.layout.row_offset(y), edit bytes) < bytes.size {
        fail Problem.unreadable(band.name, :truncated)
      }

      tiff.decode_row(bytes, band.layout.depth, edit row[i])
    }

    visit(y, row)
  }
}
