// Keeps a scheme in its file, without ever overwriting what somebody else has put there.
import io
import ./scheme { Scheme }
import ./scheme_file
import ./well_formed { is_well_formed }

pub data ChangedElsewhere {}

pub ChangedElsewhere is Shown {
  fn text(self) -> LogLine { "another program has changed the file" }
}

pub type Storage {
  // What was last read or saved. For a file that doesn't exist yet, it's the empty scheme.
  pub readonly saved: Frozen<Scheme>,
  pub readonly did_exist: Bool,
  // What the file may hold. A save that fails may still have replaced it, so then there are two.
  expected: List<Frozen<List<u8>>>,
}

pub fn open(path: Path) -> Storage {
  claim if succeeds { is_well_formed(result.saved.root) }

  bytes = io.read(path) catch io.Error { reason: :missing, .. } {
    return Storage { saved: Frozen.of(Scheme.empty()), did_exist: false, expected: [] }
  }

  Storage {
    saved: Frozen.of(scheme_file.decode(bytes)),
    did_exist: true,
    expected: [Frozen.of(bytes)],
  }
}

// Whether the file is known to be as it was last read or saved. One that can't be read isn't.
pub fn Storage.is_intact(self, path: Path) -> Bool {
  found = io.read(path) catch _ { return false }
  @expected == [Frozen.of(found)]
}

pub fn Storage.save(edit self, path: Path, current: Frozen<Scheme>) {
  claim never uses files except [io.update]

  // A scheme counts as saved only once it has been written.
  claim if succeeds { @saved == current and io.update returned _ } else { @saved == old @saved }

  bytes = Frozen.of(scheme_file.encode(current.value).into_bytes())
  io.update(path, wait: 1s, found => {
    if found is some(contents) {
      known = @expected.first_where(each => each.value == contents) else fail ChangedElsewhere {}
      @expected = [known, bytes]
    } else {
      @expected = [bytes]
    }

    bytes.value
  })

  (@saved, @expected) = (current, [bytes])
}
