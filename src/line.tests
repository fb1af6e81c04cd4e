import ./samples { bolt }

test "a label is any text that's safe in one column" {
  expect is_label(each("bolt", "M8 bolt, 5\"", "écrou"))
  expect not is_label(each("", "a\tb", "a\nb", "a\r", "\u{1b}[2J"))
}

test "a row has each field in its own column" {
  pick = Pick { ..bolt, item: "M8 bolt" }
  expect Line { id: 7, pick }.row() == "7\tM8 bolt\tA-1\t5\thigh\topen"
}

test "a long row adds the picker and the fetched count, or empty columns" {
  pick = Pick { ..bolt, status: :short }
  line = Line { id: 7, pick }
  expect line.long_row() == "{line.row()}\t\t"
  assignment = Box.of(Assignment { picker: "ann", fetched: 0 })
  expect Line { ..line, assignment }.long_row() == "{line.row()}\tann\t0"
}

test "the picker and the fetched count are emptied only if the status changes" {
  pick = Pick { ..bolt, status: :short }
  assignment = Box.of(Assignment { picker: "ann", fetched: 2 })
  var line = Line { id: 7, pick, assignment }
  line.set_status(:short)
  expect line == Line { id: 7, pick, assignment }
  line.set_status(:picked)
  expect line == Line { id: 7, pick: Pick { ..pick, status: :picked } }
}
