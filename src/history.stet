// The scheme as it stands, and its earlier versions. Other modules can change it only by proposing
// a new version, and one that undoes a client's choice is held until it's confirmed.
import ./choices { Loss, are_losses, keeps_choices, losses }
import ./money { Money }
import ./outcomes { agreed_cents, total_cents }
import ./scheme { Scheme }
import ./well_formed { is_well_formed }

pub type HeldChange {
  draft: Frozen<Scheme>,
  is_undo: Bool,
  pub readonly losses: List<Loss>,
  // These include the fee and tax.
  pub readonly agreed_before: Money,
  pub readonly agreed_after: Money,
}

pub type History {
  pub readonly current: Frozen<Scheme>,
  pub readonly held: HeldChange? = none,
  earlier: List<Frozen<Scheme>> = [],
}
  claim is_well_formed(@current.root)
  claim every version in @earlier { is_well_formed(version.root) }
  claim if @held is some(change) { is_well_formed(change.draft.root) }

  // A change is held only if it undoes something, and then its losses say what.
  claim if @held is some(change) {
    not change.losses.is_empty() and are_losses(change.losses, @current.root, change.draft.root)
  }

  claim if @held is some(change) { gives_figures(change, @current, change.draft) }
  claim if @held is some(change) and change.is_undo { @earlier.last() == change.draft }

  // Nothing else can undo a choice, including a method that's added later.
  claim every method except [confirm, apply] {
    @current == old @current or keeps_choices(old @current.root, @current.root)
  }

spec fn gives_figures(change: HeldChange, before: Frozen<Scheme>, after: Frozen<Scheme>) -> Bool {
  change.agreed_before.units == total_cents(before.rates, agreed_cents(before.root, none))
    and change.agreed_after.units == total_cents(after.rates, agreed_cents(after.root, none))
}

// The earlier versions, once the draft has taken the current one's place.
spec fn earlier_after(before: History, draft: Frozen<Scheme>, is_undo: Bool) -> [Frozen<Scheme>] {
  if is_undo { return before.earlier[..max(before.earlier.size - 1, 0)] }
  if draft == before.current { before.earlier } else { before.earlier + [before.current] }
}

spec fn is_applied(before: History, after: History, draft: Frozen<Scheme>, is_undo: Bool) -> Bool {
  after.current == draft
    and after.earlier == earlier_after(before, draft, is_undo)
    and after.held is none
}

// The draft takes effect at once if it keeps the client's choices, and otherwise it's only held.
spec fn is_offered(before: History, after: History, draft: Frozen<Scheme>, is_undo: Bool) -> Bool {
  if keeps_choices(before.current.root, draft.root) {
    return is_applied(before, after, draft, is_undo)
  }

  after.current == before.current
    and after.earlier == before.earlier
    and after.held is some(change)
    and change.draft == draft
    and change.is_undo == is_undo
}

pub fn History.new(take start: Scheme) -> History {
  proved require is_well_formed(start.root)

  History { current: Frozen.of(start) }
}

pub fn History.propose(edit self, take draft: Scheme) {
  proved require is_well_formed(draft.root)

  // This can't fail in a proved build. It's how the tests notice a bad edit before then.
  require draft.flaw() is none

  claim is_offered(old self, self, Frozen.of(draft), is_undo: false)

  @offer(Frozen.of(draft), is_undo: false)
}

// Returns false if there's nothing to undo.
pub fn History.undo(edit self) -> Bool {
  claim match (old @earlier).last() {
    some(previous) => result and is_offered(old self, self, previous, is_undo: true)
    none => not result and self == old self
  }

  previous = @earlier.last() else return false
  @offer(previous, is_undo: true)
  true
}

fn History.offer(edit self, take draft: Frozen<Scheme>, is_undo: Bool) {
  proved require is_well_formed(draft.root) and (not is_undo or @earlier.last() == draft)

  lost = losses(@current.root, draft.root)
  if lost.is_empty() {
    @apply(draft, is_undo)
  } else {
    @held = HeldChange {
      draft,
      is_undo,
      losses: lost,
      agreed_before: @current.agreed().total,
      agreed_after: draft.agreed().total,
    }
  }
}

pub fn History.confirm(edit self) {
  claim match old @held {
    some(change) => is_applied(old self, self, change.draft, change.is_undo)
    none => self == old self
  }

  // Confirming never moves Agreed except from and to the figures that the warning had.
  claim if old @held is some(change) { gives_figures(change, old @current, @current) }

  change = @held.take() else return
  @apply(change.draft, change.is_undo)
}

fn History.apply(edit self, take draft: Frozen<Scheme>, is_undo: Bool) {
  proved require is_well_formed(draft.root)

  if is_undo { _ = @earlier.pop() } else if draft != @current { @earlier.push(@current) }

  (@current, @held) = (draft, none)
}

pub fn History.cancel(edit self) {
  claim self == History { ..old self, held: none }

  @held = none
}
