// Removes the hidden files that killed runs left for an output. A save by itself only removes those
// that it passes on its way to a free name.

import file_details
import file_trees
import fnv
import io
import system { OpenFile }
import unix { FileControl, FileInfo }

// A save locks this byte of its hidden file for as long as it's using it.
const in_use_byte = 1 << 62

// What can't be found or removed is left, since it doesn't stop the save.
pub fn remove(output: Path) {
  target = file_details.resolve_link(output) catch _ { return }
  own = target.name() else return
  names = io.list_names(target.parent() else ".") catch _ { return }
  hidden = names.map(name => system.raw_name_bytes(name)).filter(name => is_for(name, own.bytes))
  if hidden.is_empty() { return }

  // This reaches only the target and its hidden files, so the limits needn't let us edit the
  // folder.
  :ok(folder) = FileInfo.open_parent(target, :manage) else return
  for name in hidden { remove_unless_in_use(folder, name) }
}

// std calls a hidden file .NAME.HASH.saving~ or .NAME.HASH-2.saving~, and cuts a longer NAME than
// this short. It doesn't promise to, so test/leftovers.py checks.
const longest_name = 222

fn is_for(hidden: [u8], output: [u8]) -> Bool {
  if not file_trees.is_unfinished(hidden) { return false }
  middle = hidden.strip_prefix(".")?.strip_suffix(".saving~") else return false
  (name, some(tag)) = middle.cut_last('.') else return false
  tag.cut('-').0 == fnv.hash_64(output.lower_ascii()).hex(16).bytes
    and (name == output or (output.size > longest_name and output.starts_with(name)))
}

fn remove_unless_in_use(folder: OpenFile, name: [u8]) {
  claim before FileControl.remove_in(_, _) { Disk.lock(at: in_use_byte) returned :done }

  :ok(file) = Disk.open(folder.entry(name), :write, :default) else return
  if Disk.lock(file, in_use_byte, 1, :exclusive) is not :done { return }

  // Its run may have finished before the lock was taken, and a new one may have the name by now.
  :ok(opened) = FileInfo.stat_of(file) else return
  if FileInfo.stat(folder.entry(name), false) is :ok(named) and named.is_same_file(opened) {
    _ = FileControl.remove_in(folder, name)
  }
}
