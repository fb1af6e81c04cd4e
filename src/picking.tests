import ./line { Priority }
import ./samples { bolt_line }

test "a shortlist has the highest priorities, and then the lowest ids" (
  priorities: List<Priority>,
) {
  count = each(1, 2, 5, Int.max_value())
  lines = List.filled_by(priorities.size, at => bolt_line(at + 1, priorities[at]))
  var shortlist = Shortlist(count)
  for page in lines.chunks(3) { shortlist.offer(page) }

  in_order = [Priority.urgent, :high, :normal, :low].flat_map(
    priority => lines.filter(line => line.pick.priority == priority)
  )
  expect shortlist.into_lines() == in_order[..min(count, in_order.size)]
}
