// How much a process may grow before it overtakes one that should go before it.
import settings
import ./badness { Kib, Memory }

pub type Growth = percent(u32) | amount(Kib)

pub const default_growth: Growth = :percent(25)

// Reads a text such as "200M". A bare number is refused, since it could be in any unit.
pub fn parse_size(text: Str) -> Kib? {
  if not (try text.bytes.last()).is_letter() { return none }
  bytes = try settings.SizeBase.binary.parse_size(text)
  bytes.ceil_div(1024)
}

// Reads a text such as "50%" or "200M".
pub fn parse(text: Str) -> Growth? {
  if text.strip_suffix("%") is some(digits) { return :percent(try u32.of(try digits.to_u64())) }
  :amount(try parse_size(text))
}

// The size that a process may grow to. Nothing can outgrow the machine.
pub spec fn Growth.allowed_size(self, size: Int, memory: Memory) -> Int {
  unlimited = match self {
    :percent(percent) => (size * (100 + percent)).ceil_div(100)
    :amount(amount) => size + amount
  }

  if size > memory.total { size } else { min(unlimited, memory.total) }
}

pub fn Growth.grown(self, size: Kib, memory: Memory) -> Kib {
  claim result >= size
  claim result == @allowed_size(size, memory)

  extra = match self {
    :percent(percent) => (i128(size) * percent + 99) / 100
    :amount(amount) => i128(amount)
  }

  max(size, Int(min(extra + size, i128(memory.total))))
}

test "growth is a percentage, or a size with its unit" {
  expect parse("50%") == :percent(50) and parse("0%") == :percent(0)
  expect parse("200M") == :amount(204_800) and parse("1.5GiB") == :amount(1_572_864)
  expect parse(each("", "%", "50", "50.", "50 ", "-5%", "-5M", "lots", "99999999999%")) is none
}

test "a process grows by its allowance, up to the whole memory" {
  memory = Memory { total: 1_000_000, step: 1000 }
  expect default_growth.grown(1001, memory) == 1252
  expect Growth.amount(500).grown(1000, memory) == 1500
  expect default_growth.grown(900_000, memory) == 1_000_000
}

test "whatever follows a number, it's only a growth if that gives its unit" {
  endings = List.filled_by(128, code => "{Char(u8(code))}")
  for one in endings {
    for other in endings {
      text = "5{one}{other}"
      if parse(text) is not none {
        expect text.bytes.any(byte => "%bkmgtpe".has(byte.lower_ascii()))
      }
    }
  }

  expect parse(each("5e3", "5e3.", "5e3 ")) is none
}
