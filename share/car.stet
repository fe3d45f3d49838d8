// What a resident says about their car. A form shows the message that follows each `where`.

pub type Flat = Text
  where not it.is_blank() and it.char_count() <= 20, "Enter your flat's number, such as B-204."

pub type Model = Text
  where not it.is_blank() and it.char_count() <= 40, "Enter the model, such as Maruti Swift."

pub type Plate = Text where is_plate(it), "Enter the number plate, such as DL 3C AB 1234."
pub type Phone = Text where is_phone(it), "Enter a phone number, such as 98100 12345."

pub table Color | label: Str | paint: Literal {
  white         | "White"    | "#f4f2ec"
  silver        | "Silver"   | "#c3c7cc"
  gray          | "Gray"     | "#7d848c"
  black         | "Black"    | "#26282c"
  red           | "Red"      | "#c4372f"
  blue          | "Blue"     | "#2f66b3"
  green         | "Green"    | "#3c8560"
  brown         | "Brown"    | "#8a6244"
  orange        | "Orange"   | "#e58a2b"
}

pub data CarDetails { flat: Flat, phone: Phone, model: Model, color: Color = :white, plate: Plate }

// What the office checks, to know which car this is and where its driver lives.
pub data PlateAndFlat { plate: Plate, flat: Flat }

pub fn CarDetails.plate_and_flat(self) -> PlateAndFlat {
  PlateAndFlat { plate: @plate, flat: @flat }
}

const letters_and_digits = ascii_set_where(c => c is 'a'..='z' | 'A'..='Z' | '0'..='9')

fn symbols_of(plate: Str) -> Text { plate.upper_ascii().replace(" ", "").replace("-", "") }

// Two ways of writing one plate, such as "dl3c-ab-123" and "DL 03 C AB 0123", have the same key.
pub fn plate_key(plate: Str) -> Text {
  var key = "", is_in_number = false
  for character in with_district_marked(plate).chars {
    if character == '0' and not is_in_number { continue }
    key.push_char(character)
    is_in_number = character.is_digit()
  }

  key
}

// Gives a plate's symbols. If it's two letters and then only digits, as "HR 26 0123" is, a hyphen
// is put after its district. That's two digits, unless a space or a hyphen follows the first.
fn with_district_marked(plate: Str) -> Text {
  symbols = symbols_of(plate)
  is_letters_then_digits = symbols.size >= 4
    and symbols.bytes[..2].all(byte => byte is 'A'..='Z')
    and symbols.bytes[2..].all(byte => byte.is_digit())
  if not is_letters_then_digits { return symbols }

  first_digit = plate.bytes.find_where(byte => byte.is_digit()) else panic("it has digits")
  end = if plate[first_digit + 1] is ' ' | '-' { 3 } else { 4 }
  "{symbols[..end]}-{symbols[end..]}"
}

pub fn is_plate(text: Str) -> Bool {
  symbols = symbols_of(text)
  text.size <= 20
    and 6 <= symbols.size <= 11
    and symbols.bytes.all(byte => letters_and_digits.has(byte))
    and symbols.bytes.any(byte => byte.is_digit())
}

pub fn is_phone(text: Str) -> Bool {
  text.size <= 20
    and text.bytes.all(byte => byte is '0'..='9' | ' ' | '+' | '-')
    and 10 <= text.bytes.count(byte => byte.is_digit()) <= 15
}

expect plate_key("dl3c-ab-1234") == plate_key("DL 3C AB 1234")
expect plate_key("HR 026 123") == plate_key("HR 02 6123")  // README.md gives this limit.
expect is_plate(each("DL 3C AB 1234", "22 BH 1234 AA", "hr26dk8337"))
expect not is_plate(each("", "DL 1", "MY NEW CAR", "DL 3C AB 1234!", "DL 3C AB 1234 5678"))

// Zeros count here.
expect is_plate(each("DL 0001", "DL 0000")) and not is_plate("DL 003 CAB 0123")
expect is_phone(each("98100 12345", "+91-98100-12345", "011 2345 6789"))
expect not is_phone(each("", "98100", "call 9810012345"))
