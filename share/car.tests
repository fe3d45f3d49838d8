// A plate is some letters and a number, twice over, as in DL 3, CAB 123. There are few enough of
// each that two drawn plates are often the same, or differ only by a zero.
type Letters = dl | c | cab
type Number = Int where it is 1 | 10 | 11 | 100 | 101 | 110
data Registration { region: Letters, district: Number, series: Letters, number: Number }

type Zeros = Int where 0 <= it <= 3
type Gap = nothing | space | hyphen

// The gaps go after each character in turn, even in the middle of a number.
data Style { zeros: (Zeros, Zeros), gaps: [Gap; 5], is_upper_case: Bool }

fn written(plate: Registration, style: Style) -> Text {
  district = "0".repeat(style.zeros.0) + "{plate.district}"
  number = "0".repeat(style.zeros.1) + "{plate.number}"
  var text = ""
  for i, byte in "{plate.region.name}{district}{plate.series.name}{number}".bytes {
    text.push_char(Char(byte))
    text.add(match style.gaps[i % 5] {
      :nothing => ""
      :space => " "
      :hyphen => "-"
    })
  }

  if style.is_upper_case { text.upper_ascii() } else { text }
}

test "two plates have one key just if they're the same, however each is written" (
  plate: Registration,
  other: Registration,
  first: Style,
  second: Style,
) {
  for compared in [
    plate,
    other,
    Registration { ..plate, district: other.district },
    Registration { ..plate, series: other.series },
    Registration { ..plate, number: other.number },
  ] {
    expect (plate_key(written(plate, first)) == plate_key(written(compared, second)))
      == (plate == compared)
  }
}
