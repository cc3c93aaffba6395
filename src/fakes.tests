// Standard input and disks that fail or change while they're read, for input.tests.
import io
import system { FsError, OpenFile }

// Standard input that gives these bytes, and then fails where it would have ended.
pub shared type BrokenStdin { pub unread: List<u8>, pub reason: FsError }

pub BrokenStdin is Stdin {
  fn read(edit self, _max_bytes: Int) -> Stdin.read { :failed(@reason) }

  fn read_into(edit self, edit into: [u8]) -> Stdin.read_into {
    count = min(into.size, @unread.size)
    if count == 0 { return :failed(@reason) }
    for i in 0..count { into[i] = @unread[i] }
    @unread.remove_range(0, count)
    :ok(count)
  }

  fn open_file(self) -> Stdin.open_file { :stream }
  fn stat_file(self) -> Stdin.stat_file { :stream }
}

// A disk on which a read past the first `good_bytes` of the file `log` fails, or finds that another
// program has just cut the file short, or has added to it yet again.
pub type Damage = bad_block | cut_short | keeps_growing
pub data DamagedDisk { good_bytes: Size, damage: Damage }

pub DamagedDisk is Disk {
  fn read_at_yielding(self, file: OpenFile, at: Int, edit into: [u8]) -> Disk.read_at_yielding {
    if at + into.size > @good_bytes {
      match @damage {
        :bad_block => return :failed(:other)
        :cut_short => io.open_to_write("log").resize(@good_bytes) catch e { panic("{e}") }
        :keeps_growing => io.open_to_write("log").add("#") catch e { panic("{e}") }
      }
    }

    match Disk.read_at(file, at, edit into) {
      :ok(count) => :ok(count)
      :failed(reason) => :failed(reason)
    }
  }

  forward open, open_like, open_to_change, open_above, save_target, draft, draft_in_turn, draft_like
  forward create_to_replace, publish, copy_range, read_at, write_at, sync, sync_yielding
  forward resize, reserve, truncate_and_reopen, size, stat_file, lock, is_locked, sync_parent
  forward unlink, keep_open, free_space, close, real_path
}

// A disk on which another program overwrites `file` in place, as `cp` does, once this many
// reads of its bytes, its size or its time have been made.
pub data BusyDisk { file: io.File, reads_left: Int, new_log: List<u8> }

fn BusyDisk.let_writer_in(edit self) {
  if @reads_left == 0 {
    {
      @file.resize(0)
      @file.write_at(0, @new_log)
    } catch e {
      panic("{e}")
    }
  }

  @reads_left -= 1
}

pub BusyDisk is Disk {
  fn read_at_yielding(
    edit self,
    file: OpenFile,
    at: Int,
    edit into: [u8],
  ) -> Disk.read_at_yielding {
    @let_writer_in()
    Disk.read_at_yielding(file, at, edit into)
  }

  fn size(edit self, file: OpenFile) -> Disk.size {
    @let_writer_in()
    Disk.size(file)
  }

  fn stat_file(edit self, file: OpenFile) -> Disk.stat_file {
    @let_writer_in()
    Disk.stat_file(file)
  }

  forward open, open_like, open_to_change, open_above, save_target, draft, draft_in_turn, draft_like
  forward create_to_replace, publish, copy_range, read_at, write_at, sync, sync_yielding
  forward resize, reserve, truncate_and_reopen, lock, is_locked, sync_parent
  forward unlink, keep_open, free_space, close, real_path
}

// Standard input after `< log`. It can only be read as a file.
pub data RedirectedStdin {}

pub RedirectedStdin is Stdin {
  fn read(self, _max_bytes: Int) -> Stdin.read { panic("read as a stream") }
  fn read_into(self, edit _into: [u8]) -> Stdin.read_into { panic("read as a stream") }

  fn open_file(self) -> Stdin.open_file {
    :ok(io.open("log").into_handle() catch e { panic("{e}") })
  }

  fn stat_file(self) -> Stdin.stat_file {
    :ok(io.open("log").stat() catch e { panic("{e}") })
  }
}
