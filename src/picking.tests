import ./line { Pick, Priority }

fn bolts(id: Int, priority: Priority) -> Line {
  Line { id, pick: Pick { item: "bolt", shelf: "A-1", quantity: 5, priority, status: :open } }
}

test "a shortlist has the highest priorities, and then the lowest ids" (
  priorities: List<Priority>,
) {
  count = each(1, 2, 5, Int.max_value())
  lines = List.filled_by(priorities.size, at => bolts(at + 1, priorities[at]))
  var shortlist = Shortlist(count)
  for page in lines.chunks(3) { shortlist.offer(page) }

  in_order = [Priority.urgent, :high, :normal, :low].flat_map(
    priority => lines.filter(line => line.pick.priority == priority)
  )
  expect shortlist.into_lines() == in_order[..min(count, in_order.size)]
}
