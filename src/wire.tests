import ./spans { Span }

const noon = Moment.epoch()

fn first_minute() -> Spans { Spans([Span { start: noon, end: noon + 1m }]) }

fn three_clocks(unplugged: Spans = Spans([])) -> Wire {
  clocks: List<Movement> = [
    Movement("a", 0, 719, Spans([])),
    Movement("b", 1, 719, unplugged),
    Movement("c", 2, 719, Spans([])),
  ]
  Wire {
    name: "up",
    coil: 10,
    pace: dial.full_pace,
    clocks,
    position: 719,
    shorts: Spans([]),
    breaks: Spans([]),
  }
}

fn Wire.hands(self) -> List<Position> { @clocks.map(clock => clock.hands) }

// Sends a pulse that runs to its end, with the limit for three clocks.
fn Wire.drive_whole(edit self, polarity: Polarity, start: Moment) -> Milliamps {
  @drive(polarity, 40, start, start + 500ms, is_cut: false)
}

test "clocks step only when the polarity changes" {
  var wire = three_clocks()
  for (polarity, hands) in [
    (Polarity.negative, 719),
    (:positive, 0),
    (:positive, 0),
    (:negative, 1),
  ] {
    expect wire.drive_whole(polarity, noon) == 30
    expect wire.hands() == [hands, hands, hands]
  }
}

test "a pulse that's cut short steps some clocks, and its repeat steps the rest" {
  var wire = three_clocks()
  _ = wire.drive(:positive, 40, noon, noon + 200ms, is_cut: true)
  expect wire.hands() == [0, 0, 719] and wire.position == 719
  _ = wire.drive_whole(:positive, noon + 1h)
  expect wire.hands() == [0, 0, 0] and wire.position == 0
}

test "a short draws the limit, a break draws nothing, and neither moves a clock" {
  var wire = Wire { ..three_clocks(), shorts: first_minute() }
  expect wire.drive_whole(:positive, noon) == 40
  wire.breaks = first_minute()
  expect wire.drive_whole(:positive, noon) == 0
  expect wire.hands() == [719, 719, 719]
}

test "an unplugged clock draws nothing, and is left behind" {
  var wire = three_clocks(unplugged: first_minute())
  expect wire.drive_whole(:positive, noon) == 20
  expect wire.hands() == [0, 719, 0]
}

test "the line's position moves with a pulse that gets through, and not with its repeat" {
  var wire = three_clocks(unplugged: each(Spans([]), first_minute()))
  for (polarity, position) in [(Polarity.negative, 719), (:positive, 0), (:positive, 0)] {
    _ = wire.drive_whole(polarity, noon)
    expect wire.position == position
  }
}

test "a pulse doesn't get through a short, a break or a line with no clocks" {
  var wire = each(
    Wire { ..three_clocks(), shorts: first_minute() },
    Wire { ..three_clocks(), breaks: first_minute() },
    Wire { ..three_clocks(), clocks: [Movement("a", 0, 719, first_minute())] },
  )

  _ = wire.drive_whole(:positive, noon)
  expect wire.position == 719
  expect wire.is_faulty(noon) and not wire.is_faulty(noon + 1m)
}

test "a dial is set once it's plugged in, and then steps with the others" {
  var wire = three_clocks(unplugged: first_minute())
  _ = wire.drive_whole(:positive, noon)
  expect wire.set_dials(noon + 59s) == [] and wire.is_faulty(noon + 59s)
  expect wire.set_dials(noon + 1m) == [Adjustment { place: 1, from: 719, to: 0 }]
  _ = wire.drive_whole(:negative, noon + 1m)
  expect wire.hands() == [1, 1, 1]
}

test "dials that stepped in a cut pulse are set back, and its repeat steps them again" {
  (length, stepped) = each((200ms, 2), (500ms, 3))
  var wire = three_clocks()
  _ = wire.drive(:positive, 40, noon, noon + length, is_cut: true)
  expect wire.set_dials(noon + 1m)
    == List.filled_by(stepped, place => Adjustment { place, from: 0, to: 719 })
  _ = wire.drive_whole(:positive, noon + 1h)
  expect wire.hands() == [0, 0, 0]
}
