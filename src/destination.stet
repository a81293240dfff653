// Where a run saves its pair of files. A folder's name can pass to another folder at any time, so
// the folder is opened once, and the lock and both files go by that handle.
import file_details
import io

pub table File | file_name: Str {
  tune         | "tune.wav"
  packet       | "packet.svg"
}

// Each path is written out, since one that's filled in with a name can't be checked against the
// limits in package.stet.
fn File.path_in(self, folder: Path) -> Path {
  match self {
    :tune => "{folder}/tune.wav"
    :packet => "{folder}/packet.svg"
  }
}

// The place of one file, once any links have been followed: its path below the open folder, and
// the device and inode of the folder that holds it.
pub type Slot { pub readonly below: Text, parent: (Int, Int)? }

// Other runs wait for their turn in the folder until this is dropped. It has a slot for each File.
pub type Destination { pub readonly folder: io.Folder, slots: List<Slot>, _lock: io.Lock }

pub fn Destination.slot(self, file: File) -> read Slot { @slots[Int(file)] }

fn identity(stat: io.Stat?) -> (Int, Int)? { stat.map(found => (found.device, found.inode)) }

// Like `io.real_path`, for a file that needn't exist yet.
fn real_path(file: Path) -> Text {
  name = file.name() else fail io.error(file, :is_folder)
  parent = match FileInfo.open_parent(file, :read) {
    :ok(opened) => opened
    :failed(reason) => fail io.error(file, reason)
  }

  match FileInfo.real_path_of(parent) {
    :ok(path) => "{path}/{name}"
    :failed(reason) => fail io.error(file, reason)
  }
}

// Where a link leads, as a path below `folder`.
fn follow(link: Path, folder: Path) -> Text {
  target = real_path(file_details.resolve_link(link))
  folder.relative_path_of(target) catch e {
    fail io.error(link, if e is :unknown(reason) { reason } else { :denied })
  }
}

// An open folder follows no links, so a file that is one is followed from the folder's `path`.
fn Slot.find(folder: io.Folder, path: Path, file: File) -> Slot {
  name = file.file_name
  below: Text = if folder.stat(name)?.kind == :link {
    follow(file.path_in(path), path)
  } else {
    name
  }

  Slot { below, parent: folder.with_parent(below, (parent, _) => identity(parent.stat())) }
}

// Makes the folder if it's missing, and waits for this run's turn in it.
pub fn Destination.open(path: Path) -> Destination {
  folder = io.Folder.open_or_create(path)
  lock = folder.lock()
  slots = File.all.map(file => Slot.find(folder, path, file))
  out = Destination { folder, slots, _lock: lock }

  // If links lead both names to one file, the packet would overwrite the tune.
  if out.slot(:tune) == out.slot(:packet) { fail out.folder.error(File.packet.file_name, :invalid) }
  out
}

// Fails unless `path`, and the two names in it, still lead where they did when it was opened.
pub fn Destination.check_unmoved(self, path: Path) {
  is_unmoved = File.all.all(file => Slot.find(@folder, path, file) == @slot(file))
    and identity(io.stat(path)) == identity(@folder.stat())
  if not is_unmoved { fail io.error(path, :changed) }
}
