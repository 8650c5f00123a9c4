// The lines that a client sends.
import ./open_water { Meters }
import ./ping { Draft, Ping, Spacing, Strength, max_samples }

// What was wrong with a ping that couldn't be read.
pub table Flaw | word: Str {
  time         | "bad-time"
  spacing      | "bad-spacing"
  strength     | "bad-strength"
  no_samples   | "no-samples"
  too_long     | "too-long"
  cut_off      | "cut-off"
}

pub type Request =
  | ping(Ping)
  | bad_ping(Flaw)
  | open(Meters?)  // `OPEN off` has no depth.
  | bad_open
  | draft(Draft)
  | bad_draft
  | blank
  | end
  | unknown

pub spec fn Request.is_ping(self) -> Bool { self is :ping(_) | :bad_ping(_) }

pub spec fn is_ping_line(line: [u8]) -> Bool {
  line.word_list().first() is some(word) and word == "PING"
}

pub fn parse(line: [u8]) -> Request {
  claim result.is_ping() == is_ping_line(line)

  words = line.words().list()
  command = words.first() else return :blank
  if command == "END" and words.size == 1 { return :end }
  if command == "OPEN" { return parse_open(words[1..]) }
  if command == "DRAFT" { return parse_draft(words[1..]) }
  if command != "PING" { return :unknown }
  :ping(parse_ping(words[1..]) catch flaw { return :bad_ping(flaw) })
}

// Reads the start of a line that didn't arrive whole. If it's a ping, it's still owed an answer.
pub fn parse_partial(start: [u8], flaw: Flaw) -> Request {
  claim result.is_ping() == is_ping_line(start) and result is not :ping(_)

  match parse(start) {
    :ping(_) | :bad_ping(_) => :bad_ping(flaw)
    :end => :end
    :open(_) | :bad_open | :draft(_) | :bad_draft | :blank | :unknown => :unknown
  }
}

fn parse_open(fields: [[u8]]) -> Request {
  [field] = fields else return :bad_open
  if field == "off" { return :open(none) }
  :open(parse_meters(field) else return :bad_open)
}

fn parse_draft(fields: [[u8]]) -> Request {
  [field] = fields else return :bad_draft
  :draft(parse_centimeters(field) else return :bad_draft)
}

fn parse_ping(fields: [[u8]]) -> Ping {
  time = parse_time(fields.get(0) else fail Flaw.time) else fail Flaw.time
  spacing = parse_spacing(fields.get(1) else fail Flaw.spacing) else fail Flaw.spacing
  samples = fields[2..]
  if samples.is_empty() { fail Flaw.no_samples }
  if samples.size > max_samples { fail Flaw.too_long }
  strengths = samples.map(sample => parse_strength(sample) else fail Flaw.strength)
  Ping { time, spacing, strengths }
}

fn parse_time(field: [u8]) -> Moment? { Moment.checked_from_ms(try Int.of(try field.to_u64())) }
fn parse_spacing(field: [u8]) -> Spacing? { Spacing.of(try field.to_u64()) }
fn parse_strength(field: [u8]) -> Strength? { Strength.of(try field.to_u64()) }
fn parse_meters(field: [u8]) -> Meters? { Meters.of(try field.to_u64()) }
fn parse_centimeters(field: [u8]) -> Draft? { Draft.of(try field.to_u64()) }
