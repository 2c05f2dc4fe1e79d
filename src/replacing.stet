// Guards what `--out` names. Replacing a folder removes all that's in it, and the lab's files must
// never be among that.
//
// There are three checks. They run in this order, and the first to refuse gives the message:
// 1. `refuse_if_name_taken`, before any page is read.
// 2. `refuse_if_holds_input`, after the learning, for the page and then for the `--learn-from`
//    page. It searches by the files' identity.
// 3. `refuse_if_holds_lab_names`, as `results.save_folder` begins, and again just before the swap.
//    It searches by the files' names.
//
// Both searches are needed. Only identity finds a photograph that's kept under another name, behind
// a link, and only a name can give away a file of a page that this run never reads.
import cli
import error
import file_details
import file_trees
import io
import system
import unix { Metadata }
import ./failures { Failure, not_written }
import ./page { is_page_file }
import ./pictures { Picture }

// The name has to be free, or else be a folder's that may be replaced. Saving checks this too, but
// only after the learning.
pub fn refuse_if_name_taken(out: cli.File, may_replace: Bool) {
  existing = file_details.metadata(out.path(), follow: false) catch e {
    fail Failure { exit: :not_written, message: e.unquoted() }
  }

  match existing?.kind {
    none => {}
    some(_) if not may_replace => fail not_written(out, "it already exists")
    some(:folder) => {}
    some(:link) => fail not_written(out, "it's a link, and only a folder can be replaced")
    some(_) => fail not_written(out, "it's a file, and only a folder can be replaced")
  }
}

// Refuses if `out` holds the page in `folder`, or any of its files.
pub fn refuse_if_holds_input(out: cli.File, folder: cli.File) {
  claim if succeeds {
    io.exists(out.path()) returned false or has_files_in(folder.path(), out.path()) returned false
  }

  is_holding = (io.exists(out.path()) and has_files_in(folder.path(), out.path())) catch e {
    fail not_written(out, "it can't be checked for the files of {folder.text()}: {e.unquoted()}")
  }

  if is_holding {
    fail not_written(out, "replacing it would remove the lab's files for the page {folder.text()}")
  }
}

// Whether removing the folder `outer` would remove the page in `folder`, or any of its files. It
// goes by identity and not by name, since a folder has many names, and a disk may be mounted twice.
fn has_files_in(folder: Path, outer: Path) -> Bool {
  wanted = places_of(folder)
  var is_found = false
  file_trees.walk(outer, entry => {
    if entry.event is :failed(reason) { fail file_trees.error_at(entry, reason) }
    if file_trees.metadata_of(entry) is some(met) and wanted.any(place => place.is_same_file(met)) {
      is_found = true
    }

    if is_found { :stop } else { :enter }
  })

  is_found
}

// The page's folder, and each file of the page that's kept in a subfolder, behind a link.
fn places_of(folder: Path) -> List<Metadata> {
  var places: List<Metadata?> = [file_details.metadata(folder, follow: true)]
  for name in io.list_names(folder).filter(is_page_file) {
    file: Path = "{folder}/{name}"
    if file_details.metadata(file, follow: false)?.kind is some(:link) {
      places.push(file_details.metadata(file, follow: true))
    }
  }

  places.filter_map(place => place)
}

// Refuses if the folder holds a file or a link that's named as a page's are, and not as a result.
pub fn refuse_if_holds_lab_names(folder: Path) {
  if not io.exists(folder) { return }
  file_trees.walk(folder, entry => {
    if entry.event is :failed(reason) { fail file_trees.error_at(entry, reason) }
    name = system.decode_file_name(entry.name)
    is_labs = is_page_file(name) and not Picture.all.any(picture => picture.file_name == name)
    if is_labs and entry.event is :found(kind) and kind != :folder {
      file = system.unquoted_line(system.decode_file_name(entry.relative_path))
      fail error.other("replacing it would remove {file}, which may be one of the lab's files")
    }

    :enter
  })
}
