// The scheme as it stands, and its earlier versions. Other modules can change it only by proposing
// a new version, and one that undoes a client's choice is held until it's confirmed.
import ./choices { Loss, keeps_choices, losses }
import ./rows { rows_of }
import ./scheme { Scheme }
import ./well_formed { is_well_formed }

pub type HeldChange { draft: Frozen<Scheme>, is_undo: Bool, pub readonly losses: List<Loss> }

pub type History {
  pub readonly current: Frozen<Scheme>,
  pub readonly held: HeldChange? = none,
  earlier: List<Frozen<Scheme>> = [],
}
  claim is_well_formed(@current.root)
  claim every version in @earlier { is_well_formed(version.root) }
  claim if @held is some(change) { is_well_formed(change.draft.root) }

pub fn History.new(take start: Scheme) -> History {
  proved require is_well_formed(start.root)

  History { current: Frozen.of(start) }
}

pub fn History.propose(edit self, take draft: Scheme) {
  proved require is_well_formed(draft.root)

  // This can't fail in a proved build. It's how the tests notice a bad edit before then.
  require draft.flaw() is none

  claim if keeps_choices(rows_of(old @current.root), rows_of(draft.root)) {
    @current.value == draft and @held is none
  } else {
    @current == old @current and @held is some(change) and not change.losses.is_empty()
  }

  @offer(Frozen.of(draft), is_undo: false)
}

// Returns false if there's nothing to undo.
pub fn History.undo(edit self) -> Bool {
  claim @current == old @current
    or keeps_choices(rows_of(old @current.root), rows_of(@current.root))

  previous = @earlier.last() else return false
  @offer(previous, is_undo: true)
  true
}

fn History.offer(edit self, take draft: Frozen<Scheme>, is_undo: Bool) {
  proved require is_well_formed(draft.root)

  lost = losses(rows_of(@current.root), rows_of(draft.root))
  is_harmless = lost.is_empty()
  @held = HeldChange { draft, is_undo, losses: lost }
  if is_harmless { @confirm() }
}

pub fn History.confirm(edit self) {
  claim @current == if old @held is some(change) { change.draft } else { old @current }

  change = @held.take() else return
  if change.is_undo {
    _ = @earlier.pop()
  } else if change.draft != @current {
    @earlier.push(@current)
  }

  @current = change.draft
}

pub fn History.cancel(edit self) {
  claim @current == old @current

  @held = none
}
