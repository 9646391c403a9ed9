import ./samples { events_of, file }

test "reads each action, with gaps in the serials" {
  lines = [
    "1 publish pad 1.0 aa",
    "2 withdraw pad 1.0",
    "7 restore pad 1.0",
    "8 remove pad 1.0",
    "9223372036854775807 remove-package pad",
  ]

  events = events_of(lines.join("\n\n"))
  id = file("pad", "1.0")
  expect events.map(event => event.action)
    == [:publish(id, "aa"), :withdraw(id), :restore(id), :remove(id), :remove_package("pad")]
  expect events.map(event => "{event}").join("\n") == lines.join("\n")
}

test "serials are positive, and rise" {
  expect events_of("{each("0", "-1", "x", "9223372036854775808")} remove a 1") fails :bad_serial
  expect events_of("5 remove a 1\n{each(4, 5)} remove a 1") fails :out_of_order
}

test "a line with the wrong words is refused" {
  expect events_of(each("1", "1 yank pad 1.0")) fails :unknown_action
  expect events_of(each("1 publish pad 1.0", "1 publish pad 1.0 aa bb")) fails :bad_publish
  expect events_of("1 {each("withdraw", "restore", "remove")} pad") fails :bad_file
  expect events_of(each("1 remove-package", "1 remove-package pad 1.0")) fails :bad_package
}

test "a serial stands for the last event that isn't after it, up to the journal's end" {
  events = events_of("5 remove a 1\n6 remove a 1\n9 remove a 1")
  (serial, position) = each((0, 0), (4, 0), (5, 1), (6, 2), (8, 2), (9, 3))
  expect locate_serial(events, serial) == UpTo { serial, position }
  expect locate_serial(events, 10) is none
}
