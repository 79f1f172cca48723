// Proofs about Undo and Redo on the workbench. The page calls nothing here.
import ./adjustment { Control }
import ./landscape { Handle, Pair }
import ./procedure { Edit }
import ./workbench { Workbench }

must only panic explicitly

// So Undo and Redo of a hill's move leave the ending alone too.
pub proof fn undo_and_redo_retrace_a_pull(start: Workbench, handle: Handle, wanted: Int) {
  require start.history.adjustment?.control != Control.handle(handle)

  claim after_pull(start, handle, wanted) is some(pulled)
    and after_undo(pulled) is some(undone)
    and after_redo(undone) is some(redone)
    and if pulled.scene() != start.scene() {
      undone.scene() == start.scene() and redone.scene() == pulled.scene()
    }
}

// Each edit of the procedure is one step. Undoing a removal gives the moment's stage its old
// number.
pub proof fn undo_and_redo_retrace_an_edit(start: Workbench, change: Edit) {
  claim after_edit(start, change) is some(edited)
    and after_undo(edited) is some(undone)
    and after_redo(undone) is some(redone)
    and if edited.scene() != start.scene() {
      undone.scene() == start.scene()
        and redone.scene() == edited.scene()
        and if change is :remove(stage) and stage != start.instant.stage {
          identical(undone.instant, start.instant)
        }
    }
}

// Each swap is one step, even straight after another.
pub proof fn undo_and_redo_retrace_a_swap(start: Workbench, pair: Pair) {
  claim after_swap(start, pair) is some(swapped)
    and after_undo(swapped) is some(undone)
    and after_redo(undone) is some(redone)
    and if swapped.scene() != start.scene() {
      undone.scene() == start.scene() and redone.scene() == swapped.scene()
    }
}

// That's so whether or not the first one is refused.
pub proof fn the_same_swap_twice_changes_nothing(start: Workbench, pair: Pair) {
  claim after_swap(start, pair) is some(once) and after_swap(once, pair)?.scene() == start.scene()
}

// This holds at any depth in the history.
pub proof fn undo_and_redo_cancel_out(start: Workbench) {
  claim if start.history.can_undo() {
    after_undo(start) is some(undone) and after_redo(undone)?.scene() == start.scene()
  }

  claim if start.history.can_redo() {
    after_redo(start) is some(redone) and after_undo(redone)?.scene() == start.scene()
  }
}

// A claim can't call a method that edits, so it calls these. Their results are optional only
// because the prover doesn't assume that a call returns.
fn after_pull(take bench: Workbench, handle: Handle, wanted: Int) -> Workbench? {
  bench.pull(handle, wanted)
  bench
}

fn after_edit(take bench: Workbench, change: Edit) -> Workbench? {
  bench.revise(change)
  bench
}

fn after_swap(take bench: Workbench, pair: Pair) -> Workbench? {
  bench.swap(pair)
  bench
}

fn after_undo(take bench: Workbench) -> Workbench? {
  bench.undo()
  bench
}

fn after_redo(take bench: Workbench) -> Workbench? {
  bench.redo()
  bench
}
