import system { FakeDisk }

with Fs, Disk, FileInfo, FileControl = FakeDisk.new()

// The page is day/page, and `alias` is a link to it.
fn save_among_folders() {
  for name in ["page2", "pag"] { io.make_folders("day/{name}") }
  io.make_folders("day/page/raw")
  io.make_folders("found")
  for name in ["blue.tif", "red.tif", "samples.txt"] { io.save("day/page/{name}", "") }
  file_details.make_symlink("day/page", "alias")
}

test "a page is in its own folder and those above it, however they're named" {
  save_among_folders()
  folder: Path = each("day/page", "day/page/", "alias", "day/page/raw/..", "/here/day/page")
  outer: Path = each("day/page", "day/page/", "day", ".", "found/../day", "alias/.", "/here/day")
  expect has_files_in(folder, outer)
}

test "a page is found in a folder that's named in another case, if the disk ignores case" {
  Fs.ignores_case = true
  save_among_folders()
  expect has_files_in("day/page", each("DAY", "day/Page"))
}

test "a page isn't in a folder beside it or inside it, even one with links to it" {
  save_among_folders()
  file_details.make_symlink("/here/day/page", "found/page")
  file_details.make_hard_link("day/page/blue.tif", "found/blue.tif")
  file_details.make_symlink("raw", "day/page/latest")
  expect not has_files_in("day/page", each("found", "day/page/raw", "day/page2", "day/pag"))
}

test "a photograph or samples.txt is in the subfolder that it's a link into" {
  save_among_folders()
  name = each("red.tif", "samples.txt")
  io.rename("day/page/{name}", "day/page/raw/kept")
  file_details.make_symlink("raw/kept", "day/page/{name}")
  expect has_files_in("day/page", "day/page/raw")
}

test "a folder that can't be looked into isn't taken to be free of the page" {
  save_among_folders()
  file_details.make_folder("found/locked", 0)
  expect has_files_in("day/page", "found") fails io.Error { reason: :denied, .. }
}
