// The tests of each topic are in tests/. This file has what needs smear.stet's private names, and
// the tests of what it only declares.

import /tests/helpers/checks { has_fixed_size, read_anew }
import /tests/helpers/strips { silence }

// README.md lists these, and their order settles ties.
expect patterns.map(pattern => pattern.to_radix(2, 1)).join(" ")
  == "1 11 101 111 1001 1111 10101 11011 11111"

expect has_fixed_size(Reader.new())

fn problem_with(samples: [i16]) -> Text {
  _ = decode(samples) catch problem { return "{problem}" }
  panic("the samples were read")
}

test "each problem is shown in a user's words" {
  expect problem_with(silence(325))
    == "the samples don't start with a preamble that's louder than the noise"
  expect problem_with(silence(324)) == "the samples don't end where a strip does"
}

// Scans by the one call, and checks that one sample at a time gives the same, and that each strip
// holds what a new reader gives.
pub fn scan_both_ways(capture: [i16]) -> List<Strip> {
  var scanning = Scanner.new(), events = List<Event>()
  for sample in capture { scanning.push([sample], edit events) }
  scanning.finish(edit events)
  strips = scan(capture)
  expect strips_of(events) == strips
  for strip in strips {
    expect strip.output == read_anew(capture[strip.start..strip.end])
  }

  strips
}
