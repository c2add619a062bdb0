// The ways in which tests lose a file.

pub type Loss = missing | cut_short | zeroed | wrong_bit

// Does that to one of a fake disk's files, and returns what the file had. `at` is the size that
// it's cut to, or the byte that gets the wrong bit.
pub fn lose(edit files: Map<Text, List<u8>>, path: Str, loss: Loss, at: Size = 0) -> List<u8> {
  backup = copy files[path]
  match loss {
    :missing => _ = files.swap_remove(path)
    :cut_short => files[path].truncate(at)
    :zeroed => files[path] = List.filled(backup.size, u8(0))
    :wrong_bit => files[path][at] ^= 1
  }

  backup
}
