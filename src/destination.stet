// Finds where each of a batch's results would be saved, so that no report can replace another's.
// This runs in the batch, apart from `print_for_link`.
import bytes { Bytes }
import error
import exec { any_argument }
import file_details
import io
import ./protocol
import ./user_command

// A save replaces one name in one folder, so hard links are different destinations. A link that
// can't be followed, and so can't be saved through, is only known by its text.
type Destination = entry(device: Int, folder_inode: Int, name: Text) | broken_link(List<u8>)

Destination is Bytes

// Says why a name mustn't be saved, for each one that shares its file or can't be checked.
pub fn refusals(socket: Path, folder: Path, names: [Text]) -> Map<Text, error.Error> {
  var refused = Map<Text, error.Error>(), first_names = Map<Destination, Text>()
  for name in names {
    found = find(socket, folder, name) catch e {
      refused[name] = error.other("{e}")
      continue
    }

    first = first_names.get_or_insert(found, name)
    if first == name { continue }
    refused[name] = error.other("its name leads to the same file as {first}")
    refused[first] = error.other("its name leads to the same file as {name}")
  }

  refused
}

fn find(socket: Path, folder: Path, name: Str) -> Destination {
  path: Path = "{folder}/{name}"
  if file_details.metadata(path, follow: false)?.kind != :link { return entry_at(path) }

  // This process may not follow a link out of its folder, but one that's given it as --out may.
  out = "{folder.display()}/{name}"
  var run =
    exec.run("/proc/self/exe batch-link --socket={any_argument(socket)} --out={any_argument(out)}")

  if user_command.failure_of(run) is some(reason) {
    fail error.other("the helper that follows its link {reason}")
  }

  protocol.take_message<Destination>(edit run.unchecked_output)
    else :broken_link(file_details.link_target(path))
}

// This is the whole of that helper. It prints nothing if the link is broken.
pub fn print_for_link(link: Path) {
  found = entry_at(file_details.resolve_link(link)) catch e {
    if e.reason is :missing | :not_folder | :denied | :invalid | :link { return }
    fail e
  }

  io.write_stdout(protocol.encode(found))
}

fn entry_at(path: Path) -> Destination {
  folder = match FileInfo.open_parent(path, :read) {
    :ok(opened) => file_details.metadata_of(opened)
    :failed(reason) => fail io.error(path, reason)
  }

  whole = path.display()
  :entry(folder.device, folder.inode, whole.cut_last('/').1 else whole)
}
