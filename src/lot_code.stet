// The code on a carton, and the pattern that a maker prints it by, such as L[Y][DDD]-[PP]#.
import time
import ./days { Day }

// A code in capitals and without separators, so that it's the same however it was typed.
pub type Code { pub readonly text: Text }

pub Code is Equal

const separators = ascii_set(" -/.:")

pub fn Code.new(typed: Str) -> Code {
  Code { text: typed.split_in(separators).list().join("").upper_ascii() }
}

type DatePart = year | year_in_century | year_in_decade | month | day_of_month | day_of_year | week

type Field =
  | exactly(u8)
  | any_digit
  | any_letter_or_digit
  | plant_character
  | number(DatePart, digits: Size)
  | month_name
  | month_letter(letters: Text)

pub type Pattern { pub readonly text: Text, fields: List<Field> }

pub data BadPattern { reason: Text }

pub fn Pattern.parse(text: Str) -> Pattern {
  var fields = List<Field>(), rest = text
  while rest.get(0) is some(byte) {
    if byte == '[' {
      (name, some(after)) = rest[1..].cut(']') else fail BadPattern { reason: "a [ isn't closed" }
      fields.append(bracketed_fields(name.upper_ascii()))
      rest = after
    } else {
      if not separators.has(byte) { fields.push(plain_field(byte)) }
      rest = rest[1..]
    }
  }

  if fields.is_empty() { fail BadPattern { reason: "it has only separators" } }
  if has_week(fields) and fields.any(field => tells_month_or_day(field)) {
    fail BadPattern { reason: "[WW] can't be used with a month or a day" }
  }

  Pattern { text, fields }
}

fn plain_field(byte: u8) -> Field {
  match byte {
    '#' => :any_digit
    '?' => :any_letter_or_digit
    _ if is_letter_or_digit(byte) => :exactly(byte.upper_ascii())
    else => fail BadPattern {
      reason: "only letters, digits, #, ? and separators go outside brackets",
    }
  }
}

fn bracketed_fields(name: Str) -> List<Field> {
  if not name.is_empty() and name.bytes.all(byte => byte == 'P') {
    return List.filled(name.size, Field.plant_character)
  }

  [date_field(name) else fail BadPattern { reason: "there's no field [{name}]" }]
}

table date_field(name: Str) -> Field? {
  "YYYY" => :number(:year, 4)
  "YY"   => :number(:year_in_century, 2)
  "Y"    => :number(:year_in_decade, 1)
  "MM"   => :number(:month, 2)
  "MMM"  => :month_name
  "A-L"  => :month_letter("ABCDEFGHIJKL")
  "A-M"  => :month_letter("ABCDEFGHJKLM")
  "DD"   => :number(:day_of_month, 2)
  "DDD"  => :number(:day_of_year, 3)
  "WW"   => :number(:week, 2)
  else   => none
}

fn is_letter_or_digit(byte: u8) -> Bool { byte.is_letter() or byte.is_digit() }

fn has_week(fields: [Field]) -> Bool { fields.any(field => field is :number(:week, _)) }

fn tells_month_or_day(field: Field) -> Bool {
  field is :number(:month | :day_of_month | :day_of_year, _) | :month_name | :month_letter(_)
}

pub fn Pattern.tells_plant(self) -> Bool { @fields.has(:plant_character) }

// What a code says when it's read by one pattern. `plant_code` is empty if the pattern has none.
pub type Clues {
  pub readonly plant_code: Text = "",
  date_parts: List<(DatePart, Int)> = [],
  is_by_week: Bool,
}

// Returns none if the code doesn't have this pattern's shape.
pub fn Pattern.read(self, code: Code) -> Clues? {
  var clues = Clues { is_by_week: has_week(@fields) }, at = 0
  for field in @fields {
    piece = try code.text.bytes.slice(at, at + field.width())
    if not clues.learn(field, piece) { return none }
    at += piece.size
  }

  if at == code.text.size { clues } else { none }
}

fn Field.width(self) -> Size {
  match self {
    :number(_, digits) => digits
    :month_name => 3
    :exactly(_) | :any_digit | :any_letter_or_digit | :plant_character | :month_letter(_) => 1
  }
}

// Returns false if `piece` can't stand in that field.
fn Clues.learn(edit self, field: Field, piece: [u8]) -> Bool {
  match field {
    :exactly(byte) => return piece[0] == byte
    :any_digit => return piece[0].is_digit()
    :any_letter_or_digit => return is_letter_or_digit(piece[0])
    :plant_character => {
      if not is_letter_or_digit(piece[0]) { return false }
      @plant_code.push_char(Char(piece[0]))
    }
    :number(part, _) => @date_parts.push((part, Int(piece.parse_digits(10) else return false)))
    :month_name => {
      at = time.month_names.find_where(name => piece.equals_no_case_ascii(name.first_bytes(3)))
      @date_parts.push((:month, 1 + (at else return false)))
    }
    :month_letter(letters) =>
      @date_parts.push((:month, 1 + (letters.bytes.find(piece[0]) else return false)))
  }

  true
}

// Whether a lot that was made on this day would have been given the code.
pub fn Clues.fit(self, day: Day) -> Bool {
  date = time.Date.from_day_number(day)

  // Around New Year, a week belongs to one year, and some of its days to the other.
  year = if @is_by_week { date.iso_week().0 } else { date.year }
  @date_parts.all(
    ((part, printed)) => printed == match part {
      :year => year
      :year_in_century => year % 100
      :year_in_decade => year % 10
      :month => date.month
      :day_of_month => date.day
      :day_of_year => date.day_of_year()
      :week => date.iso_week().1
    }
  )
}
