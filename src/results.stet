// Everything that the command writes goes through here.
import error
import file_trees { TreeWriter }
import system

// Makes a new folder, which appears whole or not at all. It never replaces anything.
pub fn save_folder(folder: Path, fill: fn(edit TreeWriter) fails error.Error) {
  options = system.TreeOptions { max_total_bytes: Size.largest(), mode: 0o666 }
  file_trees.save_tree_with(folder, options, fill)
}
