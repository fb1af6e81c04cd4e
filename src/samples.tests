// The lines and the stores that several files of tests begin with.
import ./line { Id, Line, Pick, Priority, Status }

pub const bolt = Pick { item: "bolt", shelf: "A-1", quantity: 5, priority: :high, status: :open }

pub fn bolt_line(id: Id, priority: Priority = :high, status: Status = :open) -> Line {
  Line { id, pick: Pick { ..bolt, priority, status } }
}
