// A track has one character for each second: # is inside, ~ is in the margin, . is beyond it, and a
// space is a second with no fix.
fn crossings_in(track: Str, needed: Confirmation = Confirmation {}) -> List<Crossing> {
  var visit = Visit {}, found = List<Crossing>()
  for second, mark in track.bytes {
    zone: Zone = match mark {
      '#' => :inside
      '~' => :margin
      '.' => :beyond
      else => continue
    }

    heard = Contact { time: Moment.from_seconds(second), silence: 0s }
    if visit.observe(zone, heard, needed) is some(crossing) { found.push(crossing) }
  }

  found
}

fn crossings(track: Str, needed: Confirmation = Confirmation {}) -> Text {
  crossings_in(track, needed).map(it => "{it.direction.name} {it.time.seconds()}").join(", ")
}

// These are just long enough to confirm a side: eleven fixes span ten seconds.
const at_sea = "..........."
const berthed = "###########"

test "a visit gives one arrival and one departure, each stamped where its run began" {
  expect crossings("{at_sea}~~{berthed}~~{at_sea}") == "arrival 13, departure 26"
  expect crossings("{at_sea}{berthed}{at_sea}{berthed}") == "arrival 11, departure 22, arrival 33"
}

test "a ferry that's first found at the terminal hasn't arrived, but can depart" {
  expect crossings("{berthed}{at_sea}") == "departure 11"
  expect crossings("..~{berthed}") == ""
}

test "a ferry that berths right on the edge arrives once and leaves once" {
  expect crossings("{at_sea}{"#~".repeat(500)}{at_sea}") == "arrival 11, departure 1011"
}

test "a long stay in the margin is no crossing" {
  expect crossings("{berthed}{"~".repeat(500)}{berthed}") == ""
  expect crossings("{at_sea}{"~".repeat(500)}{at_sea}") == ""
}

test "wild fixes are no crossing, however many bursts there are" {
  expect crossings("{berthed}{"..........#..........~".repeat(20)}") == ""
  expect crossings("{at_sea}{"##########.".repeat(20)}") == ""
}

test "time without fixes confirms nothing" {
  expect crossings("{berthed}..{" ".repeat(30)}..#") == ""
  expect crossings("{berthed}..{" ".repeat(30)}.......") == ""
  expect crossings("{berthed}..{" ".repeat(30)}........") == "departure 11"
}

test "a fix in the margin adds to an arrival's length as any other does" {
  expect crossings("{at_sea}####{" ".repeat(30)}~~~~#") == ""
  expect crossings("{at_sea}####{" ".repeat(30)}~~~~~#") == "arrival 11"
}

test "the limit on the time between fixes isn't rounded, up or down" {
  // Three thirds of ten seconds are enough.
  expect crossings("{berthed}{".    ".repeat(4)}", Confirmation { fixes: 4 }) == "departure 11"

  // Here the limit is just under a microsecond, and the run ends just under one short.
  needed = Confirmation { fixes: 1_000_002, seconds: 1 }
  var length = Length {}
  for _ in 0..1_000_000 { length = length.plus(1ms, needed) }
  expect length.whole < 1s and length.plus(1ms, needed).whole == 1s
}

test "a run starts again after more than a minute of silence" {
  expect crossings("{at_sea}#########{" ".repeat(59)}#") == "arrival 11"
  expect crossings("{at_sea}#########{" ".repeat(60)}#") == ""
  expect crossings("{at_sea}########~{" ".repeat(60)}#") == ""
}

test "an arrival's run lasts as long as the ferry is heard from the margin" {
  expect crossings("{at_sea}########~{" ".repeat(59)}#") == "arrival 11"
  expect crossings("{at_sea}#{"~".repeat(100)}{berthed}") == "arrival 11"
}

test "the office can ask for less" {
  expect crossings("..#.##", Confirmation { fixes: 2, seconds: 0 }) == "arrival 4"
}

// Each crossing as the seconds that it lies between.
fn bounds(track: Str) -> Text {
  crossings_in(track)
    .map(crossing => {
      after = crossing.after else panic("a new visit's crossing has no `after`")
      "{after.time.seconds()}-{crossing.time.seconds()}"
    })
    .join(", ")
}

test "a crossing is after the last fix on the other side, which may be in the margin" {
  expect bounds("{at_sea}{berthed}{at_sea}") == "10-11, 21-22"
  expect bounds("{at_sea}~~{berthed}~~{at_sea}") == "12-13, 25-26"
  expect bounds("{berthed}...#{at_sea}") == "14-15"
}

test "a fix in the margin during an arrival's run bounds only a run that starts later" {
  expect bounds("{at_sea}#~{berthed}") == "10-11"
  expect bounds("{at_sea}#~#{" ".repeat(60)}{berthed}") == "12-74"
}

test "a run that starts again after a silence is still after the last fix on the other side" {
  expect bounds("{berthed}..{" ".repeat(60)}{at_sea}") == "10-73"
}

type Jitter = dock | edge | wild

test "no jitter during a stay adds an event" (stay: List<Jitter>) {
  marks = stay.map(jitter => match jitter {
    :dock => "#"
    :edge => "~"
    :wild => "..........~"
  })

  during = marks.join("")
  expect crossings("{at_sea}{berthed}{during}{at_sea}")
    == "arrival 11, departure {22 + during.size}"
}

type Mark = inside | margin | beyond
type Count = Int where 1 <= it <= 6
type Outage = Int where 3 <= it <= 60

// Fixes a second apart, and the seconds from the last of them to the next fix.
data Burst { mark: Mark, fixes: Count, outage: Outage }

fn directions(start: Str, bursts: [Burst]) -> List<Text> {
  marks = bursts.map(burst => {
    mark = match burst.mark {
      :inside => "#"
      :margin => "~"
      :beyond => "."
    }

    mark.repeat(burst.fixes) + " ".repeat(burst.outage - 1)
  })

  crossings("{start}{marks.join("")}").split(',').map(event => "{event.trim().cut(' ').0}")
}

test "a long outage is no better evidence of a crossing than a short one" (bursts: List<Burst>) {
  start = each(at_sea, berthed)
  expect directions(start, bursts)
    == directions(start, bursts.map(burst => Burst { ..burst, outage: 3 }))
}
