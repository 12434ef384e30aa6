// The state of the interface, and what the designer can do to it. It knows nothing of the screen.
import ./answers
import ./history { History }
import ./outline { Answer, Id, Node }
import ./rows { Row, rows_of }
import ./scheme { Scheme }

pub data App {
  history: History,
  // The row that keys act on, which is never inside a folded branch.
  cursor: Id,
  folded: Set<Id> = Set(),
  // Why the last key did nothing.
  notice: Text = "",
}

pub fn App.new(take start: Scheme) -> App { App { cursor: start.root.id, history: History(start) } }

pub fn App.scheme(self) -> read Scheme { @history.current.value }

// The rows that aren't inside a folded branch.
pub fn App.visible_rows(self) -> List<Row> {
  var visible = List<Row>(), folded_depth: Int? = none
  for row in take rows_of(@scheme().root) {
    if folded_depth is some(depth) and row.route.size > depth { continue }
    folded_depth = if @folded.has(row.id) { row.route.size } else { none }
    visible.push(row)
  }

  visible
}

pub fn App.current(self) -> Row {
  rows_of(@scheme().root).first_where(row => row.id == @cursor) else panic("the cursor is on a row")
}

// Whether the row is a package or a group whose contents are showing.
pub fn App.is_unfolded(self, row: Row) -> Bool {
  row.kind is not :item(_) and not @folded.has(row.id)
}

// Folds the branch under the cursor, or else goes up to the one that holds it.
pub fn App.fold(edit self) {
  row = @current()
  if row.route.is_empty() { return }
  if @is_unfolded(row) {
    _ = @folded.add(row.id)
  } else {
    @cursor = @scheme().root.at(row.parent_route()).id
  }
}

pub fn App.unfold(edit self) { _ = @folded.swap_remove(@cursor) }

pub fn App.answer(edit self, answer: Answer) {
  (root, row) = (@scheme().root, @current())
  answered = match answer {
    :yes => answers.choose(root, row)
    :no => answers.reject(root, row)
    :open => answers.reopen(root, row)
  } catch refusal {
    return @notice.add(refusal.message)
  }

  @propose(answered)
}

pub fn App.undo(edit self) {
  if not @history.undo() { @notice = "There's nothing to undo." }
}

pub fn App.confirm(edit self) { @history.confirm() }

fn App.propose(edit self, take root: Node) {
  @history.propose(Scheme { root, budget: @scheme().budget })
}
