// The folder that a run will save in. A run keeps to the folder that was there when it began, but
// mustn't make one, or complain of a bad one, until it knows that its input is good.
import io

pub type Destination { path: Path, opened: io.Folder? }

// Holds on to the folder that's at this path now, if there is one, in case it's replaced. Any
// failure is left for `into_folder` to meet again.
pub fn Destination.new(path: Path) -> Destination {
  Destination { path, opened: some(io.Folder.open_to_edit(path)) catch _ { none } }
}

// Returns the folder that was held, or else makes one. Either way, its name is on the disk.
pub fn Destination.into_folder(take self) -> io.Folder {
  folder = take @opened else return io.Folder.open_or_create(@path)

  // Whoever made the folder may not have synced its name.
  io.sync_parent(@path)
  folder
}
