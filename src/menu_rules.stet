// Proves three of NOTES.md's rules that must always hold: --close keeps the first journey, it never
// costs money, and the advice keeps its word. Each compares two menus, so it can't be a claim on
// one call of `choose`. Nothing calls these lemmas, but `stet prove` proves them, since they're
// public.
part of menu

// **--close changes neither the first journey nor the cheapest fare,** whatever the other limits.
pub proof fn close_does_no_harm(unbeaten: Choices, spare: Minutes, show: MenuSize, close: Minutes) {
  spec usual = choose(unbeaten, spare, show, close: 0)
  spec thinned = choose(unbeaten, spare, show, close)

  claim thinned.first() == usual.first()
  claim thinned.map(one => one.journey.fare).min() == usual.map(one => one.journey.fare).min()

  prove every one in thinned {
    unbeaten.all.has(one) and is_within_spare(one, unbeaten.all, spare)
  }

  prove every one in usual { matches(thinned, show, travel.cost_of(one)) }
  prove every one in thinned { matches(usual, show, travel.cost_of(one)) }
  lowest_fares_match(thinned, usual)
}

// **Doing all that the advice says gives exactly that many more journeys, and skipping any part of
// it gives fewer.** `listed` is the menu that has the advice, and `next` is the one with new
// limits.
pub proof fn advice_keeps_its_word(
  unbeaten: Choices,
  spare: Minutes,
  show: MenuSize,
  close: Minutes,
  listed: [Choice],
  new_spare: Minutes,
  new_show: MenuSize,
  new_close: Minutes,
  next: [Choice],
) {
  spec advice = left_out(unbeaten, listed, spare, show, close)
  spec gained = next.size - listed.size

  spec has_enough_spare = every one in unbeaten.all {
    is_within_spare(one, unbeaten.all, new_spare)
  }

  spec does_all = (if advice.has_close_calls { new_close == 0 } else { new_close == close })
    and (if advice.needs_spare { has_enough_spare } else { new_spare == spare })
    and (if advice.needs_show { new_show >= unbeaten.all.size } else { new_show == show })
  spec skips_a_part = (advice.has_close_calls and new_close == close)
    or (advice.needs_spare and new_spare == spare)
    or (advice.needs_show and new_show == show)

  require listed == choose(unbeaten, spare, show, close)
  require next == choose(unbeaten, new_spare, new_show, new_close)

  claim if does_all { gained == advice.count }
  claim if skips_a_part { gained < advice.count }

  when_all_remain(unbeaten, new_spare, new_close)
  prove close_calls.thin_out(unbeaten.all, 0) == unbeaten.all
  prove if has_enough_spare { within_spare(unbeaten, new_spare) == unbeaten.all }
  prove within_spare(unbeaten, spare).size <= unbeaten.all.size
  prove close_calls.thin_out(unbeaten.all, close).size <= unbeaten.all.size
}
