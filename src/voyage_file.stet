// Reads a voyage from the text that the engineer writes. README.md describes the format.
import unicode
import ./voyage {
  Cleaning, Days, Fuel, Grade, Intake, Leg, Money, Offer, Port, Price, Tank, Tons, Voyage, max_days,
  max_price, max_tons,
}

// `line` counts from 1, and is none for a mistake in the file as a whole.
pub data Mistake { line: Int?, message: Text }

type BadLine { message: Text }

// What a `takes` would come under.
type Heading = tank | commented_out_tank | other

// The voyage so far. `day` is the day that it has reached, and `line` is the one being read.
type Reader {
  voyage: Voyage,
  reserve: Tons? = none,
  day: Days = 0,
  line: Int = 0,
  heading: Heading = :other,
}
  claim @voyage.is_in_order()
  claim @day == @voyage.legs.sum(leg => leg.days)
  claim every port in @voyage.ports { port.day <= @day }
  claim if @voyage.ports.is_empty() { @day == 0 } else { @voyage.ports[0].day == 0 }

pub fn parse(text: Str) -> Voyage {
  claim if succeeds { result.is_in_order() }

  // The voyage starts and ends in port, so the first and last levels are printed.
  claim if succeeds {
    result.ports.first()?.day == 0 and result.ports.last()?.day == result.legs.sum(leg => leg.days)
  }

  var reader = Reader { voyage: Voyage { grades: [], tanks: [], ports: [], offers: [], legs: [] } }
  for index, line in text.replace("\r\n", "\n").replace("\r", "\n").lines() {
    reader.line = index + 1
    words = line.words().list()
    reader.read_line(without_comment(words)) catch e {
      fail Mistake { line: reader.line, message: e.message }
    }

    reader.heading = reader.heading.after(words)
  }

  if reader.missing_part() is some(message) { fail Mistake { line: none, message } }
  reader.voyage
}

// A # starts a comment at the start of a line, or as a word by itself. Names may have one too.
fn without_comment(words: [Str]) -> [Str] {
  if is_comment_line(words) { return [] }
  if words.find("#") is some(at) { words[..at] } else { words }
}

fn is_comment_line(words: [Str]) -> Bool { words.first() is some(first) and first.starts_with("#") }

// A tank lasts through its `takes` lines, and a commented-out one until the next real tank.
fn Heading.after(self, words: [Str]) -> Heading {
  if is_commented_out_tank(words) { return :commented_out_tank }
  keyword = without_comment(words).first() else return self
  if keyword == "tank" { return :tank }
  if self is :tank and keyword != "takes" { :other } else { self }
}

fn is_commented_out_tank(words: [Str]) -> Bool {
  is_comment_line(words)
    and words.map(word => word.trim_start_chars("#")).first_where(word => word != "") == "tank"
}

fn Reader.missing_part(self) -> Str? {
  if @voyage.tanks.is_empty() { return "the ship has no tanks" }
  if @voyage.legs.is_empty() { return "the voyage has no legs" }
  if not @is_in_port() { return "the last leg has no port after it" }
  none
}

fn Reader.is_in_port(self) -> Bool { @voyage.ports.last()?.day == @day }

fn Reader.read_line(edit self, words: [Str]) {
  keyword = words.first() else return
  match keyword {
    "reserve" => @read_reserve(words[1..])
    "tank" => @read_tank(words[1..])
    "takes" => @read_intake(words[1..])
    "port" => @read_port(words[1..])
    "sells" => @read_offer(words[1..])
    "leg" => @read_leg(words[1..])
    else =>
      fail bad("a line starts with reserve, tank, takes, port, sells or leg, and not '{keyword}'")
  }
}

fn Reader.read_reserve(edit self, words: [Str]) {
  [tons, "t"] = words else fail bad("expected 'reserve TONS t'")
  if @reserve is not none { fail bad("the reserve is given twice") }
  if not @voyage.legs.is_empty() { fail bad("the reserve has to come before the legs") }
  @reserve = read_tons(tons)
}

fn Reader.read_tank(edit self, words: [Str]) {
  (name, size, held, fuel): (Str, Str, Str, Fuel?) = match words {
    [name, size, "t"] => (name, size, "0", none)
    [name, size, "t", "holds", held, "t", grade] => (name, size, held, @read_fuel(grade, "0"))
    [name, size, "t", "holds", held, "t", grade, "test", days, "day" | "days"] =>
      (name, size, held, @read_fuel(grade, days))
    else => fail bad("expected 'tank NAME TONS t [holds TONS t GRADE [test DAYS days]]'")
  }

  capacity = read_tons(size)
  tons = read_tons(held)
  if capacity == 0 { fail bad("a tank's size is at least 1 t") }
  if tons > capacity { fail bad("a tank of {capacity} t can't hold {tons} t") }
  if @voyage.tanks.any(tank => is_same_name(tank.name, name)) {
    fail bad("there's already a tank named '{name}'")
  }

  if @voyage.tanks.sum(tank => tank.capacity) + capacity > max_tons {
    fail bad("the tanks add up to more than {max_tons} t")
  }

  @voyage.tanks.push(Tank { name, capacity, tons, fuel })
}

fn Reader.read_fuel(edit self, grade: Str, test_days: Str) -> Fuel {
  Fuel { grade: @read_grade(grade), tested_on: read_days(test_days) }
}

fn Reader.read_intake(edit self, words: [Str]) {
  match @heading {
    :tank => {
      (name, cleaning) = read_grade_and_cleaning(words)
      @add_intake(name, cleaning)
    }
    :commented_out_tank => fail bad("this 'takes' has no tank, since its tank is commented out")
    :other => {
      _ = read_grade_and_cleaning(words)  // A mistake in the line's own words is reported first.
      fail bad("'takes' belongs straight under its tank")
    }
  }
}

fn read_grade_and_cleaning(words: [Str]) -> (Str, Cleaning?) {
  match words {
    [name] => (name, none)
    [name, "after", "cleaning", days, "day" | "days", "cost", cost] =>
      (name, Cleaning { days: read_days(days), cost: read_price(cost) })
    else => fail bad("expected 'takes GRADE [after cleaning DAYS days cost COST]'")
  }
}

fn Reader.add_intake(edit self, name: Str, cleaning: Cleaning?) {
  grade = @read_grade(name)
  edit tank = @voyage.tanks.last() else panic("a tank has just been read")
  if tank.intakes.any(intake => intake.grade == grade) {
    fail bad("tank '{tank.name}' already takes '{name}'")
  }

  tank.intakes.push(Intake { grade, cleaning })
}

fn Reader.read_port(edit self, words: [Str]) {
  if words.is_empty() { fail bad("expected 'port NAME'") }

  // If the line has two mistakes, the order of these arms says which is reported.
  match sign_of_hidden_line(words) {
    :keyword(keyword) => fail bad("'{keyword}' has to start a line of its own")
    _ if @is_in_port() => fail bad("two ports need a leg between them")
    :quantity(quantity) =>
      fail bad("a port's name can't have '{quantity}', which looks like part of another line")
    :no_sign => @voyage.ports.push(Port { name: words.join(" "), day: @day })
  }
}

type Sign = keyword(Text) | quantity(Text) | no_sign

// A port's name may be any words, so it could hide another line. Each of those has a keyword before
// a number. If the keyword is joined on or misspelled, the line still has its tons or its days.
fn sign_of_hidden_line(name: [Str]) -> Sign {
  last_number = name.find_last_where(has_digit) else return :no_sign
  for word in name[..last_number] {
    if word is "reserve" | "tank" | "sells" | "leg" { return :keyword(word) }
  }

  for at in 1..name.size {
    if has_digit(name[at - 1]) and name[at].lower_ascii() is "t" | "day" | "days" {
      return :quantity("{name[at - 1]} {name[at]}")
    }
  }

  :no_sign
}

fn has_digit(word: Str) -> Bool { word.bytes.any(byte => byte.is_digit()) }

fn Reader.read_offer(edit self, words: [Str]) {
  [grade, "at", price, "fee", fee, "test", days, "day" | "days"] =
    words else fail bad("expected 'sells GRADE at PRICE fee FEE test DAYS days'")
  if not @is_in_port() { fail bad("'sells' belongs under a port") }
  offer = Offer {
    day: @day,
    grade: @read_grade(grade),
    price: read_price(price),
    fee: read_price(fee),
    test_days: read_days(days),
  }

  @voyage.offers.push(offer)
}

fn Reader.read_leg(edit self, words: [Str]) {
  usage = "expected 'leg DAYS days burns TONS t GRADE [reserve TONS t]'"
  [length, "day" | "days", "burns", tons, "t", grade, ..] = words else fail bad(usage)
  reserve = match words[6..] {
    [] => @reserve else fail bad("this leg has no reserve: put 'reserve TONS t' above the legs")
    ["reserve", own, "t"] => read_tons(own)
    else => fail bad(usage)
  }

  days = read_days(length)
  if days == 0 { fail bad("a leg takes at least 1 day") }
  if @voyage.ports.is_empty() { fail bad("the first leg has no port before it") }
  arrival = Days.of(@day + days) else fail bad("the voyage takes more than {max_days} days")
  leg = Leg { days, grade: @read_grade(grade), tons: read_tons(tons), reserve }
  @voyage.legs.push(leg)
  @day = arrival
}

// A grade keeps the spelling and the line that it first had.
fn Reader.read_grade(edit self, name: Str) -> Size {
  if @voyage.grades.find_where(known => is_same_name(known.name, name)) is some(grade) {
    return grade
  }

  @voyage.grades.push(Grade { name, line: @line })
  @voyage.grades.size - 1
}

fn is_same_name(a: Str, b: Str) -> Bool { unicode.name_key(a) == unicode.name_key(b) }

fn read_tons(word: Str) -> Tons {
  if word.to_int() is some(number) and Tons.of(number) is some(tons) { return tons }
  fail bad("'{word}' isn't a whole number of tons from 0 to {max_tons}")
}

fn read_days(word: Str) -> Days {
  if word.to_int() is some(number) and Days.of(number) is some(days) { return days }
  fail bad("'{word}' isn't a whole number of days from 0 to {max_days}")
}

fn read_price(word: Str) -> Price {
  // Money.read allows extra zeros, and would take 4.000, which may mean four thousand, for 4.00.
  (_, decimals) = word.cut('.')
  if (decimals?.size else 0) <= 2
      and Money.read(word) is some(amount)
      and Price.of(amount) is some(price) {
    return price
  }

  fail bad("'{word}' isn't an amount from 0 to {max_price} with at most two decimal places")
}

fn bad(message: Str) -> BadLine { BadLine { message } }
