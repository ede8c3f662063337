fn second(n: Int) -> Moment { Moment.from_seconds(n) }

fn taken_at(n: Int, access: Level = :public, is_replayable: Bool = true) -> Capture {
  Capture { id: n, captured_at: second(n), status: 200, is_replayable, access }
}

fn at_100(reader: Level = :public) -> Terms { Terms { at: second(100), window: 10s, reader } }

expect at_100().choose([]) is none
expect at_100().choose([taken_at(90), taken_at(103), taken_at(96)])?.id == 103

expect at_100().choose([taken_at(200_000_000_000), taken_at(-60_000_000_000)])?.id
  == -60_000_000_000

test "a tie goes to the earlier capture, in either order" {
  expect at_100().choose([taken_at(95), taken_at(105)])?.id == 95
  expect at_100().choose([taken_at(105), taken_at(95)])?.id == 95
}

test "a nearer capture is passed over if it's an error, or closed to the reader" {
  captures = [
    taken_at(100, is_replayable: false),
    taken_at(101, :staff),
    taken_at(102, :reading_room),
    taken_at(103),
  ]
  expect at_100(:staff).choose(captures)?.id == 101
  expect at_100(:reading_room).choose(captures)?.id == 102
  expect at_100(:public).choose(captures)?.id == 103
  expect at_100(:public).choose(captures[..3]) is none
}

test "a revisit is only used if its original is there, and both are open to the reader" {
  revisit_of = RevisitOf { address: "a", captured_at: second(1) }
  orphan = Capture { ..taken_at(100, :reading_room), revisit_of }
  expect not at_100(:staff).can_use(orphan)
  expect not at_100(:public).can_use(Capture { ..copy orphan, original_access: :public })
  expect not at_100(:reading_room).can_use(Capture { ..copy orphan, original_access: :staff })
  expect at_100(:reading_room).can_use(Capture { ..copy orphan, original_access: :reading_room })
}

test "the window includes both of its ends" {
  expect at_100().is_in_window(taken_at(each(90, 100, 110)))
  expect not at_100().is_in_window(taken_at(each(89, 111)))
}
