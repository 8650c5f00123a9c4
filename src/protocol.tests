expect parse("PING 1500 10 0 255  7")
  == :ping(Ping { time: Moment.from_ms(1500), spacing: 10, strengths: [0, 255, 7] })

expect parse("END") == :end
expect parse(" ") == :blank
expect parse(each("ping 0 10 0", "PINGS 0 10 0", "END now")) == :unknown

expect parse(each("PING", "PING -1 10 0", "PING 9223372036854775808 10 0")) == :bad_ping(:time)
expect parse(each("PING 0", "PING 0 0 0", "PING 0 101 0")) == :bad_ping(:spacing)
expect parse(each("PING 0 10 256", "PING 0 10 -1", "PING 0 10 1.5")) == :bad_ping(:strength)
expect parse("PING 0 10") == :bad_ping(:no_samples)
expect parse("PING 0 100" + " 255".repeat(4096)) is :ping(_)
expect parse("PING 0 100" + " 255".repeat(4097)) == :bad_ping(:too_long)

expect parse("OPEN 10") == :open(10) and parse(" OPEN  04000 ") == :open(4000)
expect parse("OPEN off") == :open(none)
expect parse(each("OPEN", "OPEN 9", "OPEN 4001", "OPEN 18446744073709551716")) == :bad_open
expect parse(each("OPEN 50.5", "OPEN +50", "OPEN 50 m", "OPEN OFF", "OPEN off seabed")) == :bad_open
expect parse(each("open 50", "OPEN50")) == :unknown
expect parse_partial(each("OPEN 10", "OPEN off", "OPEN"), each(Flaw.cut_off, :too_long)) == :unknown

expect parse("DRAFT 0") == :draft(0) and parse(" DRAFT  050 ") == :draft(50)
expect parse(each("DRAFT", "DRAFT 51", "DRAFT -1", "DRAFT 18446744073709551636")) == :bad_draft
expect parse(each("DRAFT 0.3", "DRAFT +5", "DRAFT -0", "DRAFT 5 cm", "DRAFT off")) == :bad_draft
expect parse(each("draft 5", "DRAFT5")) == :unknown
expect parse_partial(each("DRAFT 3", "DRAFT"), each(Flaw.cut_off, :too_long)) == :unknown

expect parse_partial("PING 0 10 0 25", :cut_off) == :bad_ping(:cut_off)
expect parse_partial("HELLO", :cut_off) == :unknown

test "whatever follows the word PING, the line counts as a ping" (rest: List<u8>) {
  expect parse(concat(["PING ", rest])) is :ping(_) | :bad_ping(_)
}
