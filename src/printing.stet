// What a maker prints for a lot, as README.md's table has it. Reading a code is proved to be the
// reverse of this. None of it runs, and it calls none of the code that reads.
part of lot_code

// The pattern would give this code to some lot that was made on this day.
pub spec fn Pattern.prints(self, code: Code, day: Day) -> Bool {
  code.text.size == start_of(@fields, @fields.size)
    and every index in 0..@fields.size { is_printed_at(@fields, index, code.text.bytes, day) }
}

pub spec fn Pattern.prints_plant(self) -> Bool {
  any field in @fields { field is :plant_character }
}

// The characters that stand where the pattern has a P.
pub spec fn Pattern.plant_code_in(self, code: Code) -> [u8] {
  plant_characters(@fields, @fields.size, code.text.bytes)
}

// Every part of the date that was read is true of this day.
pub spec fn Clues.allow(self, day: Day) -> Bool {
  every (part, printed) in @date_parts { printed == part_of(day, part, @is_by_week) }
}

spec fn is_printed_at(fields: [Field], index: Int, text: [u8], day: Day) -> Bool {
  (start, end) = (start_of(fields, index), start_of(fields, index + 1))
  0 <= index < fields.size
    and start <= end <= text.size
    and shows(text[start..end], fields[index], day, counts_weeks(fields))
}

spec fn shows(piece: [u8], field: Field, day: Day, is_by_week: Bool) -> Bool {
  month = part_of(day, :month, is_by_week)
  match field {
    :exactly(byte) => piece == [byte]
    :any_digit => piece is ['0'..='9']
    :any_letter_or_digit | :plant_character => piece is ['0'..='9' | 'A'..='Z' | 'a'..='z']
    :number(part, digits) =>
      piece.size == digits and piece.parse_digits(10) == part_of(day, part, is_by_week)
    :month_name => piece == name_of(month)
    :month_letter(skips_i) => piece is [letter] and letter == letter_of(month, skips_i)
  }
}

spec fn name_of(month: Int) -> [u8] {
  require 1 <= month <= 12

  "JANFEBMARAPRMAYJUNJULAUGSEPOCTNOVDEC".bytes[3 * (month - 1)..3 * month]
}

spec fn letter_of(month: Int, skips_i: Bool) -> Int {
  if skips_i and month >= 9 { 'A' + month } else { 'A' + month - 1 }
}

spec fn part_of(day: Day, part: DatePart, is_by_week: Bool) -> Int {
  date = time.Date.from_day_number(day)
  (year_of_week, week) = date.iso_week()
  year: Int = if is_by_week { year_of_week } else { date.year }
  match part {
    :year => year
    :year_in_century => year % 100
    :year_in_decade => year % 10
    :month => date.month
    :day_of_month => date.day
    :day_of_year => date.day_of_year()
    :week => week
  }
}

spec fn counts_weeks(fields: [Field]) -> Bool {
  any field in fields { field is :number(:week, _) }
}

// How many characters the first `count` fields take.
spec fn start_of(fields: [Field], count: Int) -> Int {
  claim result >= 0

  if not 0 < count <= fields.size { return 0 }
  start_of(fields, count - 1) + match fields[count - 1] {
    :number(_, digits) => digits
    :month_name => 3
    else => 1
  }
}

spec fn plant_characters(fields: [Field], count: Int, text: [u8]) -> [u8] {
  if not 0 < count <= fields.size { return [] }
  (before, at) = (plant_characters(fields, count - 1, text), start_of(fields, count - 1))
  if fields[count - 1] is :plant_character and at < text.size {
    before + [text[at]]
  } else {
    before
  }
}

// A printed code has a letter or a digit for each P.
proof fn plant_code_is_whole(fields: [Field], count: Int, text: [u8], day: Day) {
  require 0 <= count <= fields.size

  claim if every index in 0..count { is_printed_at(fields, index, text, day) } {
    plant_characters(fields, count, text).size
        == fields[..count].count(field => field is :plant_character)
      and every byte in plant_characters(fields, count, text) {
        byte is '0'..='9' | 'A'..='Z' | 'a'..='z'
      }
  }

  if count > 0 { plant_code_is_whole(fields, count - 1, text, day) }
}
