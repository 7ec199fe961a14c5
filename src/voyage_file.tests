import random

const every_part = """
  # A comment
  reserve 50 t
  tank 1P 600 t holds 420 t VLSFO
  tank 1S 600 t holds 100 t MGO test 2 days
  tank 2 300 t holds 0 t MGO

  port Port Said  # Another
    sells vlsfo at 585.50 fee 4000 test 1 day
  leg 5 days burns 210 t VLSFO
  leg 1 day burns 30 t MGO reserve 20 t
  port Genoa
  """

test "every part of the format is read" {
  expect parse(every_part) == Voyage {
    grades: [Grade { name: "VLSFO", line: 3 }, Grade { name: "MGO", line: 4 }],
    tanks: [
      Tank { name: "1P", capacity: 600, tons: 420, fuel: Fuel { grade: 0, tested_on: 0 } },
      Tank { name: "1S", capacity: 600, tons: 100, fuel: Fuel { grade: 1, tested_on: 2 } },
      Tank { name: "2", capacity: 300, fuel: Fuel { grade: 1, tested_on: 0 } },
    ],
    ports: [Port { name: "Port Said", day: 0 }, Port { name: "Genoa", day: 6 }],
    offers: [Offer { day: 0, grade: 0, price: 585.50, fee: 4000, test_days: 1 }],
    legs: [
      Leg { days: 5, grade: 0, tons: 210, reserve: 50 },
      Leg { days: 1, grade: 1, tons: 30, reserve: 20 },
    ],
  }
}

test "a file saved on Windows reads the same" {
  expect parse("\u{feff}" + every_part.replace("\n", "\r\n")) == parse(every_part)
}

// The lines are separated by semicolons.
fn mistake_in(lines: Str) -> Text {
  _ = parse(lines.replace(";", "\n")) catch e {
    return if e.line is some(line) { "{line}: {e.message}" } else { e.message }
  }

  "no mistake"
}

test mistake_in {
  ""                                         => "the ship has no tanks"
  "tank A 5 t;port X"                        => "the voyage has no legs"
  "reserve 0 t;tank A 5 t;port X;leg 1 day burns 1 t F" => "the last leg has no port after it"
  ";ship A"                                  => "2: a line starts with reserve, tank, takes, port, sells or leg, and not 'ship'"
  "reserve 5"                                => "1: expected 'reserve TONS t'"
  "reserve 5 t;reserve 6 t"                  => "2: the reserve is given twice"
  "port X;leg 1 day burns 1 t F reserve 1 t;reserve 6 t" =>
    "3: the reserve has to come before the legs"
  "reserve -5 t"                             => "1: '-5' isn't a whole number of tons from 0 to 100000"
  "tank A 5.5 t"                             => "1: '5.5' isn't a whole number of tons from 0 to 100000"
  "tank A 5 t holds 3 t"                     => "1: expected 'tank NAME TONS t [holds TONS t GRADE [test DAYS days]]'"
  "tank A 0 t"                               => "1: a tank's size is at least 1 t"
  "tank A 5 t holds 6 t F"                   => "1: a tank of 5 t can't hold 6 t"
  "tank A 5 t;tank a 5 t"                    => "2: there's already a tank named 'a'"
  "tank A 100000 t;tank B 1 t"               => "2: the tanks add up to more than 100000 t"
  "takes F"                                  => "1: 'takes' belongs straight under its tank"
  "tank A 5 t;reserve 5 t;takes F"           => "3: 'takes' belongs straight under its tank"
  "tank A 5 t;takes F;port X;takes G"        => "4: 'takes' belongs straight under its tank"
  "#tank;port X;takes F G"                   => "3: this 'takes' has no tank, since its tank is commented out"
  "#tank;tank A 5 t;port X;takes F"          => "4: 'takes' belongs straight under its tank"
  "tank A 5 t;takes F G"                     => "2: expected 'takes GRADE [after cleaning DAYS days cost COST]'"
  "tank A 5 t;takes F after cleaning 2 days" => "2: expected 'takes GRADE [after cleaning DAYS days cost COST]'"
  "tank A 5 t;takes F after cleaning 1.5 days cost 9" => "2: '1.5' isn't a whole number of days from 0 to 3650"
  "tank A 5 t;takes F after cleaning 2 days cost 4.000" => "2: '4.000' isn't an amount from 0 to 100000000 with at most two decimal places"
  "tank A 5 t;takes F;takes G;takes f"       => "4: tank 'A' already takes 'f'"
  "port"                                     => "1: expected 'port NAME'"
  "port X;port Y"                            => "2: two ports need a leg between them"
  "sells F at 1 fee 0 test 0 days"           => "1: 'sells' belongs under a port"
  "port X;leg 1 day burns 1 t F reserve 0 t;sells F at 1 fee 0 test 0 days" =>
    "3: 'sells' belongs under a port"
  "port X;sells F at 1"                      => "2: expected 'sells GRADE at PRICE fee FEE test DAYS days'"
  "port X;sells F at 1.005 fee 0 test 0 days" =>
    "2: '1.005' isn't an amount from 0 to 100000000 with at most two decimal places"
  "port X;sells F at 1 fee -1 test 0 days"   =>
    "2: '-1' isn't an amount from 0 to 100000000 with at most two decimal places"
  "port X;sells F at 1 fee 0 test 3651 days" =>
    "2: '3651' isn't a whole number of days from 0 to 3650"
  "port X;leg 1 day burns 1 t F"             => "2: this leg has no reserve: put 'reserve TONS t' above the legs"
  "port X;leg 1 day burns 1 t F G"           =>
    "2: expected 'leg DAYS days burns TONS t GRADE [reserve TONS t]'"
  "reserve 0 t;leg 1 day burns 1 t F"        => "2: the first leg has no port before it"
  "reserve 0 t;port X;leg 0 days burns 1 t F" => "3: a leg takes at least 1 day"
  "reserve 0 t;port X;leg 3650 days burns 1 t F;leg 1 day burns 1 t F" =>
    "4: the voyage takes more than 3650 days"
}

test "a line with two mistakes always gets the same one of their messages" {
  expect mistake_in("#tank;takes F after cleaning x days cost 1")
    == "2: this 'takes' has no tank, since its tank is commented out"
  expect mistake_in("port X;takes F G")
    == "2: expected 'takes GRADE [after cleaning DAYS days cost COST]'"
  expect mistake_in("port X;takes F after cleaning x days cost 1")
    == "2: 'x' isn't a whole number of days from 0 to 3650"
  expect mistake_in("port X;port Y leg 3 days") == "2: 'leg' has to start a line of its own"
  expect mistake_in("port X;port Yleg 3 days") == "2: two ports need a leg between them"
}

test "a damaged file is read or refused, and never panics" (position: u16, new_text: Text?) {
  at = Int(position) % every_part.size
  rest = if new_text is some(text) { text + every_part[at + 1..] } else { "" }
  expect not mistake_in(every_part[..at] + rest).is_empty()
}

test "a fee of four thousand that's written 4.000 isn't taken for 4.00" {
  expect mistake_in("port X;sells F at 585 fee 4.000 test 0 days")
    == "2: '4.000' isn't an amount from 0 to 100000000 with at most two decimal places"
}

// Only money has decimals, and at most two, so no way of writing thousands is read as a fraction.
test "a number is read at its face value, or refused" (whole: u8, digits: u16) {
  places = each(0..=4)
  fraction = each("0000", "5000", "2500", Int(digits).zero_pad(4)).first_bytes(places)
  word = if places == 0 { "{whole}" } else { "{whole}{each(".", ",")}{fraction}" }
  is_money = places <= 2 and not word.has(',')
  cents = if is_money { "{whole}{fraction.pad_end(2, '0')}".to_int() } else { none }
  count = if places == 0 { word.to_int() } else { none }

  expect read_with("585.50", word)?.offers.first()?.price.units == cents
  expect read_with("4000", word)?.offers.first()?.fee.units == cents
  expect read_with("420", word)?.tanks.first()?.tons == count
  expect read_with("210", word)?.legs.first()?.tons == count
  expect read_with("test 1", "test {word}")?.offers.first()?.test_days == count
}

// Reads `every_part` with some of its text replaced, or returns none if that's refused.
fn read_with(before: Str, after: Str) -> Voyage? {
  parse(every_part.replace(before, after)) catch _ { return none }
}

test "an offer on its port's line isn't lost in the port's name" {
  expect mistake_in("port Colombo sells F at 540 fee 5000 test 5 days")
    == "1: 'sells' has to start a line of its own"
}

// Each kind of line comes after a port, whose name may be any number of words.
const after_a_port: List<Text> = [
  "reserve 9 t",
  "tank B 9 t holds 9 t F",
  "sells F at .50 fee .50 test 0 days",
  "leg 1 day burns 9 t F reserve 0 t",
]

test "no line is lost by running into the one before it" {
  lines = [
    "tank A 5 t",
    "port Vopak tank farm",
    each(after_a_port),
    "leg 2 days burns 1 t F reserve 0 t",
    "port Berth 2",
  ]
  at = each(1..lines.size)
  (before, after) = (lines[..at].join("\n"), lines[at..].join("\n"))
  voyage = parse("{before}\n{after}")
  expect parse("{before}{each(" ", "\t")}{after}") fails Mistake { .. }

  // An editor shows each of these as the end of a line, so it ends a comment too.
  expect parse("{before}{each("", " # a note")}{each("\n", "\r\n", "\r")}{after}") == voyage
}

// Every form of every line that would be lost in a port's name.
const whole_lines: List<Text> = [
  "reserve 9 t",
  "tank B +9 t",
  "tank #2 9 t holds 0 t F#6",
  "tank B 9 t holds 9 t F test 1 day",
  "sells F at .50 fee 0 test 1 day",
  "sells F at 5 fee .50 test 10 days",
  "leg 1 day burns 9 t F",
  "leg 2 days burns 0 t F reserve 0 t",
]

test "no port's name hides a whole line, however it's joined on or capitalized" {
  line = each(whole_lines)
  written = each(line, line.upper_ascii(), line[..1].upper_ascii() + line[1..], line[1..])
  name = each("Kobe", "Pier #4") + each("", " ", "\t", " #", "\u{a0}") + written
  expect parse("reserve 0 t\ntank A 5 t\nport {name}{each("", " # a note")}") fails Mistake {
    line: 3,
    ..,
  }
}

test "a port's name may have numbers and the words for units, if they aren't a quantity" {
  name = each(
    "Vopak Tank Terminal 2",
    "May Day Quay 1",
    "T 2",
    "Pier 3 East T",
    "Berth 4 Tanjung",
    "Dock 9 Dayton",
    "Jetty 5t",
  )
  expect read_with("Port Said  # Another", "{name} # 2 days")?.ports.first()?.name == name
}

test "a word that starts with # after a leg's grade is a mistake, and not a comment" {
  leg = "leg 5 days burns 300 t FO {each("#6 reserve 900 t", "#note")}"
  expect mistake_in("reserve 100 t;tank A 1000 t holds 600 t FO;port Houston;{leg};port Cristobal")
    == "4: expected 'leg DAYS days burns TONS t GRADE [reserve TONS t]'"
}

// Every word of up to three of these characters, but for # by itself.
fn short_words() -> List<Text> {
  starts: List<Text> = ["#", "F", "6"]
  pairs = starts.flat_map(start => starts.map(end => start + end))
  triples = pairs.flat_map(start => starts.map(end => start + end))
  (starts + pairs + triples).filter(word => word != "#")
}

test "names are read whole, and so is all that follows them" (picks: [u8; 3]) {
  words = short_words()
  names = picks.map(pick => words[Int(pick) % words.size])
  (tank, grade, pier) = (names[0], names[1], names[2])
  lines: List<Text> = [
    "reserve 1 t",
    "tank {tank} 9 t holds 8 t {grade} test 7 days",
    "port {pier} East {pier}",
    "sells {grade} at 6 fee 5 test 4 days",
    "leg 3 days burns 2 t {grade} reserve 9 t",
    "port {pier}",
  ]

  // Each kind of comment goes after every line. The last three are on lines of their own.
  comment =
    each("", " #", "\t# ", " # test 2 days", "\t#\t#6 # x", "\n#", "\n#port X", "\n \t##x y")
  expect parse(lines.map(line => line + comment).join("\n")) == Voyage {
    grades: [Grade { name: grade, line: 2 + comment.count("\n") }],
    tanks: [Tank { name: tank, capacity: 9, tons: 8, fuel: Fuel { grade: 0, tested_on: 7 } }],
    ports: [Port { name: "{pier} East {pier}", day: 0 }, Port { name: pier, day: 3 }],
    offers: [Offer { day: 0, grade: 0, price: 6, fee: 5, test_days: 4 }],
    legs: [Leg { days: 3, grade: 0, tons: 2, reserve: 9 }],
  }
}

test "nothing but a comment can be added to a line without being noticed" {
  lines = every_part.replace("  # Another", "").lines().filter(line => not line.is_blank())
  at = each(1..lines.size)  // The first line is a comment.
  added = each("", " ", "\t") + each(short_words()) + each("", " reserve 9 t", " test 9 days")
  text = lines[..=at].join("\n") + added + "\n" + lines[at + 1..].join("\n")
  voyage = parse(text) catch _ { return }
  expect voyage != parse(lines.join("\n"))
}

const with_takes = """
  reserve 50 t
  tank 1P 600 t holds 420 t HFO
    takes MGO

    # Blank lines and comments may come between.
    takes vlsfo after cleaning 1 day cost 1500.50
  tank 1S 600 t
  port Genoa
  tank 2 300 t
    takes VLSFO after cleaning 0 days cost 0
  leg 5 days burns 210 t HFO
  port Sines
  """

test "each takes line belongs to the tank above it, and names a grade" {
  voyage = parse(with_takes)
  expect voyage.grades.map(grade => "{grade.name} {grade.line}") == ["HFO 2", "MGO 3", "vlsfo 6"]
  expect voyage.tanks.map(tank => tank.intakes) == [
    [Intake { grade: 1 }, Intake { grade: 2, cleaning: Cleaning { days: 1, cost: 1500.50 } }],
    [],
    [Intake { grade: 2, cleaning: Cleaning { days: 0, cost: 0 } }],
  ]
}

const tank_markers: List<Text> = ["#", "# ", "  ##", "\t# #\t", "#\u{c}## "]
const other_comments: List<Text> = ["", "#", "# Tank 1", "#tanks", "# tank#1", "# a tank", "# port"]

// Each `takes` has a grade of its own. The first tank is never commented out, and any other line
// may be.
test "a tank only takes what was written for it, whichever lines are commented out" (seed: u64) {
  var rng = random.new(seed), lines = List<Text>(), written = List<List<Text>>()
  var first_orphan: Int? = none
  for tank in 0..rng.between(2, 5) {
    is_in_service = tank == 0 or rng.chance(0.6)
    marker = if is_in_service { "" } else { tank_markers[rng.below(tank_markers.size)] }
    lines.push("{marker}tank T{tank} 5 t{if rng.chance(0.3) { " # tank is coated" } else { "" }}")
    var grades = List<Text>()
    for _ in 0..rng.below(3) {
      if rng.chance(0.5) { lines.push(other_comments[rng.below(other_comments.size)]) }
      if rng.chance(0.4) {
        lines.push("#  takes X")
        continue
      }

      grades.push("G{lines.size}")
      lines.push("  takes G{lines.size}")
      if not is_in_service and first_orphan is none { first_orphan = lines.size }
    }

    if is_in_service { written.push(grades) }
  }

  text = lines.join("\n") + "\nport X\nleg 1 day burns 0 t F reserve 0 t\nport Y"
  if first_orphan is some(line) {
    expect mistake_in(text) == "{line}: this 'takes' has no tank, since its tank is commented out"
  } else {
    voyage = parse(text)
    expect voyage.tanks.map(tank => tank.intakes.map(each => voyage.grades[each.grade].name))
      == written
  }
}
