expect Headline.of("Río Verde: boil water") is not none
expect Headline.of(each("", " Flood", "Flood\u{a0}", "Flood\nBcc: x@y.example", "a\tb")) is none
expect Headline.of("é".repeat(200)) is not none and Headline.of("é".repeat(201)) is none

expect Area.of(each("", "Riverside ", "River\nside", "\u{200f}Riverside")) is none
expect Area.of("é".repeat(100)) is not none and Area.of("é".repeat(101)) is none

expect Body.of(each("Leave now.", "One\n\n\tTwo\n", "One\r\nTwo")) is not none
expect Body.of(each("", " \n", "Stay\rLeave", "a\u{0}b", "Route \u{202e}91")) is none
expect Body.of("é".repeat(10_000)) is not none and Body.of("é".repeat(10_001)) is none

test "a character is enough for a new text exactly if it's neither white space nor ignorable" {
  var unseen = Set<Int>()
  for property in ["White_Space", "Default_Ignorable_Code_Point"] {
    ranges = unicode.property_ranges(property) else panic("Unicode has that property")
    for range in ranges.chunks(2) {
      for code in range[0]..=range[1] { unseen.add(code) }
    }
  }

  for code in 0..=0x10ffff {
    char = Char.of(u32(code)) else continue
    expect can_be_seen("{char}") == not unseen.has(code)
  }
}
