// The state of the interface, and what the designer can do to it. It knows nothing of the screen.
import ./answers
import ./copies
import ./edits { Place }
import ./form { Form, Mistake, Purpose }
import ./history { History }
import ./moves
import ./outline { Id, Node }
import ./refusals { Refusal }
import ./rows { Row, row_with_id, rows_of }
import ./scheme { Scheme }
import ./well_formed { is_well_formed }

pub type Command =
  | choose
  | reject
  | reopen
  | remove
  | toggle_extra
  | toggle_kind
  | move_up
  | move_down
  | move_in
  | move_out

pub data App {
  history: History,
  // The row that keys act on, which is never inside a folded branch.
  cursor: Id,
  folded: Set<Id> = Set(),
  // The row that has been picked up to be moved. Until it's put down, nothing else can change.
  carried: Id? = none,
  form: Form? = none,
  // Why a form was refused. It takes the form's place until it's closed.
  form_refusal: Refusal? = none,
  // Text that's shown in place of the outline.
  page: Text? = none,
  save_problem: Text? = none,
  // Why the last key did nothing.
  notice: Refusal? = none,
}

pub fn App.new(take start: Scheme) -> App {
  proved require is_well_formed(start.root)

  App { cursor: start.root.id, history: History(start) }
}

pub fn App.scheme(self) -> read Scheme { @history.current.value }

pub fn App.has_dialog(self) -> Bool {
  @form is not none or @form_refusal is not none or @history.held is not none
}

// The rows that aren't inside a folded branch.
pub fn App.visible_rows(self) -> List<Row> {
  var visible = List<Row>(), folded_depth: Int? = none
  for row in take rows_of(@scheme().root) {
    if folded_depth is some(depth) and row.route.size > depth { continue }
    folded_depth = if @folded.has(row.id) { row.route.size } else { none }
    visible.push(row)
  }

  visible
}

// Where the cursor is among the visible rows.
pub fn App.position(self) -> Size {
  @visible_rows().find_where(row => row.id == @cursor) else panic("the cursor is on a visible row")
}

pub fn App.current(self) -> Row { row_with_id(@scheme().root, @cursor) }

// Whether the row is a package or a group whose contents are showing.
pub fn App.is_unfolded(self, row: Row) -> Bool {
  row.kind is not :item(_) and not @folded.has(row.id)
}

// Folds the branch under the cursor, or else goes up to the one that holds it.
pub fn App.fold(edit self) {
  row = @current()
  if row.route.is_empty() { return }
  if @is_unfolded(row) {
    _ = @folded.add(row.id)
  } else {
    @cursor = @scheme().root.at(row.parent_route()).id
  }
}

pub fn App.unfold(edit self) { _ = @folded.swap_remove(@cursor) }

// Proposes what a command makes of the row under the cursor, or says why it can't be done.
pub fn App.run(edit self, command: Command) {
  (root, row) = (@scheme().root, @current())
  changed = match command {
    :choose => answers.choose(root, row)
    :reject => answers.reject(root, row)
    :reopen => answers.reopen(root, row)
    :remove => edits.remove(root, row)
    :toggle_extra => edits.toggle_extra(root, row)
    :toggle_kind => edits.toggle_kind(root, row)
    :move_up => moves.up(root, row)
    :move_down => moves.down(root, row)
    :move_in => moves.inward(root, row)
    :move_out => moves.outward(root, row)
  } catch refusal {
    @notice = refusal
    return
  }

  @propose(changed)
}

// Where a row would go: at the end of the branch under the cursor if that's unfolded, and otherwise
// just after the cursor.
pub fn App.place(self) -> Place {
  if @is_unfolded(@current()) { :end_of(@cursor) } else { :after(@cursor) }
}

pub fn App.pick_up(edit self) {
  if @current().route.is_empty() { @notice = :whole_room } else { @carried = @cursor }
}

pub fn App.put_down(edit self) {
  id = @carried else return
  root = @scheme().root
  changed = moves.move(root, row_with_id(root, id), @place()) catch refusal {
    @notice = refusal
    return
  }

  // The row's old branch may have been folded since, so the cursor follows only after the move.
  @propose(changed)
  (@carried, @cursor) = (none, id)
  @unfold_to(@current())
}

pub fn App.copy_row(edit self) {
  row = @current()
  changed = copies.duplicate(@scheme().root, row) catch refusal {
    @notice = refusal
    return
  }

  @propose_addition(changed, changed.at(copies.route_of_copy(row)))
}

// Opens a form for the row under the cursor, or the reason why there can't be one.
pub fn App.open_form(edit self, purpose: Purpose) {
  @form = @form_for(purpose) catch refusal {
    @form_refusal = refusal
    return
  }
}

fn App.form_for(self, purpose: Purpose) -> Form {
  match purpose {
    :add(addition) => {
      parent = edits.parent_at(@scheme().root, @place())
      if addition == :extra and parent.kind is :group { fail Refusal.in_group }
      Form.to_add(addition, parent.name)
    }
    :revise => Form.to_revise(@current())
    :quantity => {
      row = @current()
      :item(lot) = row.kind else fail Refusal.not_an_item
      Form.for_quantity(row.name, lot.quantity)
    }
    :discount => Form.for_discount(@scheme().root.at(@current().route))
    :budget => Form.for_budget(@scheme().budget)
    :rates => Form.for_rates(@scheme().rates)
  }
}

// Carries out the form and closes it, unless it has a mistake.
pub fn App.submit(edit self) {
  typed = @form.take() else return
  @carry_out(typed) catch e {
    match e {
      Refusal(refusal) => @form_refusal = refusal
      Mistake(mistake) => @form = Form { ..typed, mistake }
    }
  }
}

fn App.carry_out(edit self, typed: Form) {
  (root, row) = (@scheme().root, @current())
  match typed.purpose {
    :add(addition) => {
      node = typed.read_node(addition, edits.unused_id(root))
      @propose_addition(edits.insert(root, @place(), node), node)
    }
    :revise => @propose(edits.revise(root, row, typed.read_name(), typed.read_lot(row)))
    :quantity => @propose(edits.revise(root, row, row.name, typed.read_lot(row)))
    :discount => @propose(edits.set_discount(root, row, typed.read_percent(:discount)))
    :budget => @propose_scheme(Scheme { ..@scheme(), budget: typed.read_budget() })
    :rates => @propose_scheme(Scheme { ..@scheme(), rates: typed.read_rates() })
  }
}

pub fn App.undo(edit self) {
  position = @position()
  if not @history.undo() { @notice = :nothing_to_undo }
  @settle_cursor(position)
}

pub fn App.confirm(edit self) {
  position = @position()
  @history.confirm()
  @settle_cursor(position)
}

// Proposes an outline that has one new row or branch, which starts unfolded and takes the cursor.
fn App.propose_addition(edit self, take root: Node, added: Node) {
  proved require is_well_formed(root)

  // Its ids may have belonged to folded branches that are now gone.
  for row in rows_of(added) { _ = @folded.swap_remove(row.id) }
  @propose(root)
  @cursor = added.id
}

fn App.propose(edit self, take root: Node) {
  proved require is_well_formed(root)

  @propose_scheme(Scheme { ..@scheme(), root })
}

fn App.propose_scheme(edit self, take draft: Scheme) {
  proved require is_well_formed(draft.root)

  position = @position()
  @history.propose(draft)  // allow(slow-guard): checking a draft costs less than drawing it.
  @settle_cursor(position)
}

// After a change, brings the cursor's row into view. If that's gone, the cursor keeps its position.
fn App.settle_cursor(edit self, position: Int) {
  if rows_of(@scheme().root).first_where(row => row.id == @cursor) is some(current) {
    @unfold_to(current)
  } else {
    visible = @visible_rows()
    @cursor = visible[min(position, visible.size - 1)].id
  }
}

fn App.unfold_to(edit self, row: Row) {
  for depth in 0..row.route.size {
    _ = @folded.swap_remove(@scheme().root.at(row.route[..depth]).id)
  }
}
