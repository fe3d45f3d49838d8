// A plate is some letters and a number, twice over, as in DL 3, CAB 123. There are few enough of
// each that two drawn plates are often the same, or differ only by a zero.
type Letters = dl | c | cab
type Number = Int where it is 1 | 10 | 11 | 100 | 101 | 110
data Registration { region: Letters, district: Number, series: Letters, number: Number }

type Zeros = Int where 0 <= it <= 3

table Gap | text: Str {
  nothing | ""
  space   | " "
  hyphen  | "-"
}

// The gaps go after each character in turn, even in the middle of a number.
data Style { zeros: (Zeros, Zeros), gaps: [Gap; 5], is_upper_case: Bool }

fn written(plate: Registration, style: Style) -> Text {
  district = "0".repeat(style.zeros.0) + "{plate.district}"
  number = "0".repeat(style.zeros.1) + "{plate.number}"
  var text = ""
  for i, byte in "{plate.region.name}{district}{plate.series.name}{number}".bytes {
    text.push_char(Char(byte))
    text.add(style.gaps[i % 5].text)
  }

  if style.is_upper_case { text.upper_ascii() } else { text }
}

test "two plates have one key just if they're the same, however each is written" (
  plate: Registration,
  other: Registration,
  first: Style,
  second: Style,
) {
  for compared in [
    plate,
    other,
    Registration { ..plate, district: other.district },
    Registration { ..plate, series: other.series },
    Registration { ..plate, number: other.number },
  ] {
    expect (plate_key(written(plate, first)) == plate_key(written(compared, second)))
      == (plate == compared)
  }
}

// Some plates have no letters before their number. Many of these have the same digits in a row.
type State = hr | dl
type District = Int where it is 0 | 1 | 10 | 11
type ShortNumber = Int where it is 0 | 1 | 10 | 11 | 101 | 111
data ShortPlate { state: State, district: District, number: ShortNumber }

// A district below 10 can do without its zero if a gap follows it. No gap splits a district.
data ShortStyle { drops_zero: Bool, zeros: Zeros, gaps: [Gap; 6], is_upper_case: Bool }

fn written_short(plate: ShortPlate, style: ShortStyle) -> Text {
  gaps = style.gaps.map(gap => gap.text)
  (state, number) = (plate.state.name, "0".repeat(style.zeros) + "{plate.number}")
  district =
    plate.district.zero_pad(if style.drops_zero and style.gaps[3] is not :nothing { 1 } else { 2 })
  pieces = [state[..1], state[1..], district, number[..1], number[1..]]
  var text = Text(gaps[0])
  for i, piece in pieces { text.add(piece + gaps[i + 1]) }
  if style.is_upper_case { text.upper_ascii() } else { text }
}

test "two plates with only digits after their state have one key just if they're the same" (
  plate: ShortPlate,
  first: ShortStyle,
  second: ShortStyle,
) {
  key = plate_key(written_short(plate, first))
  for state in State.all {
    for district in [0, 1, 10, 11] {
      for number in [0, 1, 10, 11, 101, 111] {
        other = ShortPlate { state, district, number }
        expect (plate_key(written_short(other, second)) == key) == (other == plate)
      }
    }
  }
}
