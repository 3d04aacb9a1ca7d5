expect Headline.of("Río Verde: boil water") is not none
expect Headline.of(each("", " Flood", "Flood\u{a0}", "Flood\nBcc: x@y.example", "a\tb")) is none
expect Headline.of("é".repeat(200)) is not none and Headline.of("é".repeat(201)) is none

expect Area.of(each("", "Riverside ", "River\nside", "\u{200f}Riverside")) is none
expect Area.of("é".repeat(100)) is not none and Area.of("é".repeat(101)) is none

expect Body.of(each("Leave now.", "One\n\n\tTwo\n", "One\r\nTwo")) is not none
expect Body.of(each("", " \n", "Stay\rLeave", "a\u{0}b", "Route \u{202e}91")) is none
expect Body.of("é".repeat(10_000)) is not none and Body.of("é".repeat(10_001)) is none
