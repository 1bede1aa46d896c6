// The code on a carton, and the pattern that a maker prints it by, such as L[Y][DDD]-[PP]#.
part printing

import time
import ./days { Day }

// A code in capitals and without separators, so that it's the same however it was typed.
pub type Code { pub readonly text: Text }

pub Code is Equal

const separators = ascii_set(" -/.:")

pub fn Code.new(typed: Str) -> Code {
  Code { text: typed.split_in(separators).list().join("").upper_ascii() }
}

type DatePart = year | year_in_century | year_in_decade | month | day_of_month | day_of_year | week

type Digits = Int where 1 <= it <= 4

type Field =
  | exactly(u8)
  | any_digit
  | any_letter_or_digit
  | plant_character
  | number(DatePart, digits: Digits)
  | month_name
  | month_letter(skips_i: Bool)

pub type Pattern { pub readonly text: Text, fields: List<Field> }

pub data BadPattern { reason: Text }

pub fn Pattern.parse(text: Str) -> Pattern {
  var fields = List<Field>(), rest = text
  while rest.get(0) is some(byte) {
    if byte == '[' {
      (name, some(after)) = rest[1..].cut(']') else fail BadPattern { reason: "a [ isn't closed" }
      fields.append(bracketed_fields(name.upper_ascii()))
      rest = after
    } else {
      if not separators.has(byte) { fields.push(plain_field(byte)) }
      rest = rest[1..]
    }
  }

  if fields.is_empty() { fail BadPattern { reason: "it has only separators" } }
  if has_week(fields) and fields.any(field => tells_month_or_day(field)) {
    fail BadPattern { reason: "[WW] can't be used with a month or a day" }
  }

  Pattern { text, fields }
}

fn plain_field(byte: u8) -> Field {
  match byte {
    '#' => :any_digit
    '?' => :any_letter_or_digit
    _ if is_letter_or_digit(byte) => :exactly(byte.upper_ascii())
    else => fail BadPattern {
      reason: "only letters, digits, #, ? and separators go outside brackets",
    }
  }
}

fn bracketed_fields(name: Str) -> List<Field> {
  if not name.is_empty() and name.bytes.all(byte => byte == 'P') {
    return List.filled(name.size, Field.plant_character)
  }

  [date_field(name) else fail BadPattern { reason: "there's no field [{name}]" }]
}

table date_field(name: Str) -> Field? {
  "YYYY" => :number(:year, 4)
  "YY"   => :number(:year_in_century, 2)
  "Y"    => :number(:year_in_decade, 1)
  "MM"   => :number(:month, 2)
  "MMM"  => :month_name
  "A-L"  => :month_letter(skips_i: false)
  "A-M"  => :month_letter(skips_i: true)
  "DD"   => :number(:day_of_month, 2)
  "DDD"  => :number(:day_of_year, 3)
  "WW"   => :number(:week, 2)
  else   => none
}

fn is_letter_or_digit(byte: u8) -> Bool { byte.is_letter() or byte.is_digit() }

fn has_week(fields: [Field]) -> Bool { fields.any(field => field is :number(:week, _)) }

fn tells_month_or_day(field: Field) -> Bool {
  field is :number(:month | :day_of_month | :day_of_year, _) | :month_name | :month_letter(_)
}

pub fn Pattern.tells_plant(self) -> Bool { @fields.has(:plant_character) }

// Whether this plant code could stand where the pattern has its Ps.
pub fn Pattern.has_room_for(self, plant_code: Str) -> Bool {
  claim every code: Code {
    every day: Day {
      if @prints_plant() and @prints(code, day) and plant_code.bytes == @plant_code_in(code) {
        result
      }
    }
  } by {
    plant_code_is_whole(@fields, @fields.size, code.text.bytes, day)
  }

  @tells_plant()
    and plant_code.size == @fields.count(field => field is :plant_character)
    and plant_code.bytes.all(byte => is_letter_or_digit(byte))
}

// What a code says when it's read by one pattern. `plant_code` is empty if the pattern has none.
pub type Clues {
  pub readonly plant_code: Text = "",
  date_parts: List<(DatePart, Int)> = [],
  is_by_week: Bool,
}

// Returns none if the code doesn't have this pattern's shape.
pub fn Pattern.read(self, code: Code) -> Clues? {
  claim every day: Day {
    (result is some(clues) and clues.allow(day)) == @prints(code, day)
  }

  claim if result is some(clues) { clues.plant_code.bytes == @plant_code_in(code) }

  var clues = Clues { is_by_week: has_week(@fields) }, at = 0
  for done, field in @fields {
    invariant at == start_of(@fields, done) and at <= code.text.size
    invariant every day: Day {
      clues.allow(day)
        == every earlier in 0..done { is_printed_at(@fields, earlier, code.text.bytes, day) }
    }

    piece = try code.text.bytes.slice(at, at + field.width())
    if not clues.learn(field, piece) { return none }
    at += piece.size
  }

  if at == code.text.size { clues } else { none }
}

fn Field.width(self) -> Size {
  match self {
    :number(_, digits) => digits
    :month_name => 3
    :exactly(_) | :any_digit | :any_letter_or_digit | :plant_character | :month_letter(_) => 1
  }
}

// Returns false if `piece` can't stand in that field.
fn Clues.learn(edit self, field: Field, piece: [u8]) -> Bool {
  require piece.size == field.width()

  claim every day: Day {
    (result and @allow(day)) == ((old self).allow(day) and shows(piece, field, day, @is_by_week))
  }

  claim @is_by_week == old @is_by_week
  claim if result {
    @plant_code.bytes
      == (old self).plant_code.bytes + if field is :plant_character { piece } else { [] }
  }

  match field {
    :exactly(byte) => return piece[0] == byte
    :any_digit => return piece[0].is_digit()
    :any_letter_or_digit => return is_letter_or_digit(piece[0])
    :plant_character => {
      if not is_letter_or_digit(piece[0]) { return false }
      @plant_code.push_char(Char(piece[0]))
    }
    :number(part, _) => @date_parts.push((part, Int(piece.parse_digits(10) else return false)))
    :month_name => @date_parts.push((:month, month_named(piece) else return false))
    :month_letter(skips_i) =>
      @date_parts.push((:month, month_lettered(piece[0], skips_i) else return false))
  }

  true
}

const month_names: [Str; 12] = [
  "JAN", "FEB", "MAR", "APR", "MAY", "JUN", "JUL", "AUG", "SEP", "OCT", "NOV", "DEC",
]

fn month_named(piece: [u8]) -> Int? {
  claim every month in 1..=12 { (result == month) == (piece == name_of(month)) }

  1 + try month_names.find_where(name => piece == name.bytes)
}

fn month_lettered(letter: u8, skips_i: Bool) -> Int? {
  claim every month in 1..=12 { (result == month) == (letter == letter_of(month, skips_i)) }

  letters: Str = if skips_i { "ABCDEFGHJKLM" } else { "ABCDEFGHIJKL" }
  1 + try letters.bytes.find(letter)
}

// Whether a lot that was made on this day would have been given the code.
pub fn Clues.fit(self, day: Day) -> Bool {
  claim result == @allow(day)

  date = time.Date.from_day_number(day)

  // Around New Year, a week belongs to one year, and some of its days to the other.
  year = if @is_by_week { date.iso_week().0 } else { date.year }
  @date_parts.all(
    ((part, printed)) => printed == match part {
      :year => year
      :year_in_century => year % 100
      :year_in_decade => year % 10
      :month => date.month
      :day_of_month => date.day
      :day_of_year => date.day_of_year()
      :week => date.iso_week().1
    }
  )
}

// Whether all these days are in one year, which the code can't stand for.
pub fn Clues.rule_out(self, first: Day, last: Day) -> Bool {
  claim every day: Day {
    if result and first <= day <= last { not @allow(day) }
  } by {
    years_are_in_order(first, day, @is_by_week)
    years_are_in_order(day, last, @is_by_week)
  }

  year = year_of(first, @is_by_week)
  year == year_of(last, @is_by_week) and @date_parts.any(((part, printed)) => match part {
    :year => printed != year
    :year_in_century => printed != year % 100
    :year_in_decade => printed != year % 10
    :month | :day_of_month | :day_of_year | :week => false
  })
}

fn year_of(day: Day, is_by_week: Bool) -> Int {
  claim result == part_of(day, :year, is_by_week)

  date = time.Date.from_day_number(day)
  if is_by_week { date.iso_week().0 } else { date.year }
}

proof fn years_are_in_order(earlier: Day, later: Day, is_by_week: Bool) {
  claim if earlier <= later {
    part_of(earlier, :year, is_by_week) <= part_of(later, :year, is_by_week)
  }

  time.date_round_trip_from_day(earlier)
  time.date_round_trip_from_day(later)
  time.epoch_day_is_monotonic(time.Date.from_day_number(later), time.Date.from_day_number(earlier))
}
