// The certificates and withdrawal notices that are on file for a product. Both kinds answer the
// same two questions:
// - `applies_to` is for judging one reading. A plant that isn't on file is none of those listed.
// - `could_cover` is for warning of a whole code. A plant that isn't on file could be any plant,
//   and a code with no readings could be any lot.
import ./days { Day }
import ./lot_code { Code }
import ./makers { Origin, Reading }
import ./rules

pub type Status = meat | dairy | pareve

// What one certificate says of one product. A none is a fact that it leaves blank.
pub data Certificate {
  number: Text,
  agency: Text,
  plants: List<Text>?,
  made_from: Day?,
  made_to: Day?,
  status: Status?,
  standards: List<Text>,  // such as Passover or chalav Yisrael
  marks: List<Text>?,     // what has to be on the carton
}

pub table Blank | words: Str {
  plants        | "which plants it covers"
  dates         | "which production dates it covers"
  status        | "whether it's meat, dairy or pareve"
  marks         | "which marks the carton must bear"
}

// Whether nothing that the certificate states leaves this reading out. It may still have blanks.
pub fn Certificate.applies_to(self, reading: Reading) -> Bool {
  is_within(reading, @plants, @made_from, @made_to)
}

pub fn Certificate.could_cover(self, readings: [Reading]) -> Bool {
  claim result == rules.could_cover(self, readings)

  readings.is_empty()
    or readings.any(reading => could_be_within(reading, @plants, @made_from, @made_to))
}

pub fn Certificate.first_blank(self) -> Blank? {
  if @plants is none { return :plants }
  if @made_from is none or @made_to is none { return :dates }
  if @status is none { return :status }
  if @marks is none { return :marks }
  none
}

// In `production`, a none sets no limit, so a blank in a notice withdraws more and not less.
pub type Scope = lots(List<Code>) | production(plants: List<Text>?, made_from: Day?, made_to: Day?)

pub data Withdrawal { notice: Text, scope: Scope, reason: Text }

pub fn Withdrawal.names_lot(self, code: Code) -> Bool { @scope is :lots(codes) and codes.has(code) }

pub fn Withdrawal.applies_to(self, reading: Reading) -> Bool {
  @scope is :production(plants, from, to) and is_within(reading, plants, from, to)
}

fn Withdrawal.could_cover(self, readings: [Reading]) -> Bool {
  if readings.is_empty() { return true }
  :production(plants, from, to) = @scope else return false
  readings.any(reading => could_be_within(reading, plants, from, to))
}

// A plant code that isn't on file could be any of these plants.
fn could_be_within(reading: Reading, plants: List<Text>?, from: Day?, to: Day?) -> Bool {
  if reading.origin is :plant(_) {
    is_within(reading, plants, from, to)
  } else {
    is_within(reading, none, from, to)
  }
}

fn is_within(reading: Reading, plants: List<Text>?, from: Day?, to: Day?) -> Bool {
  if from is some(first) and reading.day < first { return false }
  if to is some(last) and reading.day > last { return false }
  names = plants else return true
  reading.origin is :plant(name) and names.has(name)
}

pub data Papers {
  certificates: List<Frozen<Certificate>> = [],
  withdrawals: List<Frozen<Withdrawal>> = [],
}

// A notice that withdraws every carton that could be at the door. One that lists plants never does,
// since a carton could be from a plant that isn't on file.
pub fn Papers.product_withdrawal(self, today: Day) -> Frozen<Withdrawal>? {
  @withdrawals.first_where(withdrawal => {
    withdrawal.scope is :production(none, none, to) and today <= (to else today)
  })
}

// The notices that could cover a code that has these readings.
pub fn Papers.possible_withdrawals(self, readings: [Reading]) -> List<Frozen<Withdrawal>> {
  claim (result.size > 0) == rules.could_be_withdrawn(self, readings)

  @withdrawals.filter(withdrawal => withdrawal.could_cover(readings))
}
