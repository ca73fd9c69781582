part of menu

// The first of those that remain is the first of all, so no other was spared for coming first.
proof fn first_remains(
  unbeaten: [Choice],
  spare: Minutes,
  close: Minutes,
  remaining: [Choice],
  first: Choice,
) {
  spec rivals = unbeaten.filter(one => is_within_spare(one, unbeaten, spare))

  require none_is_beaten(rivals), remaining.has(first), comes_first(first, remaining)
  require every one in remaining { rivals.has(one) }
  require every one in rivals {
    remaining.has(one)
      == (comes_first(one, rivals) or not close_calls.has_close_rival(one, rivals, close))
  }

  claim comes_first(first, unbeaten)
  claim every one in remaining {
    one == first or not close_calls.is_close_call(one, rivals, close)
  }

  if rivals.min_by(one => (one.time, one.journey.fare)) is some(best) {
    prove comes_first(best, rivals)
  }
}

// Two menus have the same cheapest fare if each can match every fare on the other.
proof fn lowest_fares_match(ours: [Choice], theirs: [Choice]) {
  require every one in ours {
    any other in theirs { other.journey.fare <= one.journey.fare }
  }

  require every other in theirs {
    any one in ours { one.journey.fare <= other.journey.fare }
  }

  claim ours.map(one => one.journey.fare).min() == theirs.map(one => one.journey.fare).min()
}

// Every journey remains just when neither --spare nor --close, on its own, leaves one out.
proof fn when_all_remain(unbeaten: Choices, spare: Minutes, close: Minutes) {
  spec total = unbeaten.all.size
  spec rivals = within_spare(unbeaten, spare)
  spec remaining = close_calls.thin_out(rivals, close)

  claim remaining.size <= total
  claim (remaining.size == total)
    == (rivals.size == total and close_calls.thin_out(unbeaten.all, close).size == total)
}
