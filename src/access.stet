// Makes new files that keep out everyone whom another file did.
import file_changes { SaveOptions, with_uncommitted_file_in }
import file_details
import io
import system { OpenFile }
import tasks

// What one class of user may do. Reading is 4, writing 2 and running 1.
type Rights = u8 where it <= 7

data Mode { owner: Rights, group: Rights, others: Rights }

fn Mode.of(bits: Int) -> Mode {
  Mode { owner: u8(bits >> 6 & 7), group: u8(bits >> 3 & 7), others: u8(bits & 7) }
}

fn Mode.bits(self) -> Int { Int(@owner) << 6 | Int(@group) << 3 | Int(@others) }

// Who may use a file. `list` is its POSIX access list, as setfacl makes, if it has one.
pub type Access { user: Int, group: Int, mode: Mode, list: List<u8>? }

pub fn Access.of(file: OpenFile) -> Access {
  found = file_details.metadata_of(file)
  list: List<u8>? = match FileInfo.get_attribute(file, "system.posix_acl_access") {
    :ok(bytes) => bytes
    :failed(:missing | :unsupported) => none
    :failed(reason) => fail reason
  }

  Access { user: found.user, group: found.group, mode: Mode.of(found.mode), list }
}

pub fn Access.writable_by_owner(self) -> Access {
  Access { ..self, mode: Mode { ..@mode, owner: @mode.owner | 2 } }
}

spec fn rights_of(mode: Mode, is_owner: Bool, is_in_group: Bool) -> u8 {
  if is_owner { mode.owner } else if is_in_group { mode.group } else { mode.others }
}

// Returns the widest mode that keeps the same people out of a file with the owner, the group and
// the list of `other`.
fn Access.mode_for(self, other: Access) -> Mode {
  // Nobody gains a right, unless the other file is their own and this one isn't.
  claim every is_owner: Bool, is_in_group: Bool, owns_other: Bool, is_in_other_group: Bool {
    if (if other.user == @user { owns_other == is_owner } else { not owns_other })
        and (other.group != @group or is_in_other_group == is_in_group) {
      rights_of(result, owns_other, is_in_other_group) & ~rights_of(@mode, is_owner, is_in_group)
        == 0
    }
  }

  claim if other.user == @user and other.group == @group and other.list == @list { result == @mode }

  var mode = @mode
  if other.group != @group {
    // Anyone may be in one group and not the other.
    either = mode.group & mode.others
    mode = Mode { ..mode, group: either, others: either }
  }

  if other.user != @user {
    mode = Mode { owner: 7, group: mode.group & mode.owner, others: mode.others & mode.owner }
  }

  // A list makes exceptions to the mode, so the mode only carries over with the same ones.
  if other.list != @list or (@list is not none and other.group != @group) {
    mode = Mode { ..mode, group: 0, others: 0 }
  }

  mode
}

// As open as this allows, but no more so than `usual` is.
fn Access.bits_for(self, usual: Access) -> Int { @mode_for(usual).bits() & usual.mode.bits() }

// Opens up a private file as far as this allows. `usual` is the access of any new file beside it.
fn Access.share(self, file: OpenFile, usual: Access) {
  // Only root can give a file away, or to a group that they aren't in. If either is refused, the
  // mode is narrower instead.
  if usual.user == 0 and @user != 0 {
    file_details.set_metadata(file, user: @user) catch _ {}
  }

  owned = Access { ..usual, user: file_details.metadata_of(file).user }
  if @bits_for(owned) != @bits_for(Access { ..owned, group: @group }) {
    file_details.set_metadata(file, group: @group) catch _ {}
  }

  made = file_details.metadata_of(file)
  mode = @bits_for(Access { ..owned, group: made.group })
  if made.mode == mode { return }

  // Some disks, such as a memory stick, refuse a mode or ignore it.
  file_details.set_metadata(file, mode: mode) catch _ {}
  if file_details.metadata_of(file).mode & ~mode != 0 { fail system.FsError.unsupported }
}

const like_any_file = SaveOptions { mode: 0o666, overwrite: :nothing }
const private = SaveOptions { mode: 0o600, overwrite: :nothing }

fn Access.save_in(self, folder: io.Folder, name: Str, contents: [u8]) {
  claim before with_uncommitted_file_in(_, _, options) { options.overwrite is :nothing }
  claim before OpenFile.write_at { Access.share returned _ }
  claim before file_changes.PendingFile.commit { OpenFile.write_at returned _ }

  // This draft stays empty. It only shows what the umask and the folder give a new file.
  usual = with_uncommitted_file_in(folder, name, like_any_file, draft => Access.of(draft.file))
  with_uncommitted_file_in(folder, name, private, draft => {
    @share(draft.file, usual)
    draft.file.write_at(0, contents)
    draft.commit()
  })
}

// Like `io.save_new`, but the file is never open to anyone whom this keeps out.
pub fn Access.save_new(self, path: Path, contents: [u8], wait: Duration = forever) {
  claim never uses files except [
    files.read,
    file_details.with_parent,
    with_uncommitted_file_in,
    file_details.set_metadata,
    OpenFile.write_at,
    file_changes.PendingFile.commit,
    io.save_new_private,
  ]
  claim if succeeds {
    file_changes.PendingFile.commit returned _ or io.save_new_private returned _
  }

  deadline = Clock.monotonic() + wait
  loop {
    file_details.with_parent(path, (folder, name) => @save_in(folder, name, contents)) catch e {
      // Another run may be saving under the same name.
      if e.reason is :busy and Clock.monotonic() < deadline and tasks.sleep(10ms) is :woke {
        continue
      }

      // A draft needs a folder that can be listed, and this doesn't.
      if e.reason is :denied { return io.save_new_private(path, contents, wait) }
      fail e
    }

    return
  }
}
