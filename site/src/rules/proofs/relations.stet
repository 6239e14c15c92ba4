part of relations

// Counting along a list of different chips is the same as counting over the whole chart.
proof fn counts_on_chart(chips: [Chip], passes: fn(Chip) -> Bool) {
  require chips.all_distinct(chip => chip)
  claim chips.count(passes) == on_chart(chip => chips.has(chip) and passes(chip))

  last = chips.last() else return
  others = chips[..chips.size - 1]
  counts_on_chart(others, passes)
  count_differs_at(
    range_list(0, chip_count),
    last,
    number => Chip.of(number) is some(chip) and chips.has(chip) and passes(chip),
    number => Chip.of(number) is some(chip) and others.has(chip) and passes(chip),
  )
}

proof fn same_on_chart(f: fn(Chip) -> Bool, g: fn(Chip) -> Bool) {
  require every chip: Chip { f(chip) == g(chip) }
  claim on_chart(f) == on_chart(g)
}

// The chips that two territories share are the ones that the rule counts.
proof fn counts_shared(speaker: Speaker, first: Word, second: Word, a: Set<Chip>, b: Set<Chip>) {
  require every chip: Chip { a.has(chip) == includes(speaker, first, chip) }
  require every chip: Chip { b.has(chip) == includes(speaker, second, chip) }
  claim a.count(chip => b.has(chip)) == in_common(speaker, first, second)

  counts_on_chart(a.keys(), chip => b.has(chip))
  same_on_chart(
    chip => a.keys().has(chip) and b.has(chip),
    chip => includes(speaker, first, chip) and includes(speaker, second, chip),
  )
}

// The same, once the chips that the speaker might have included are added.
proof fn counts_might_share(
  survey: Survey,
  speaker: Speaker,
  first: Word,
  second: Word,
  a: Set<Chip>,
  b: Set<Chip>,
) {
  require every chip: Chip { a.has(chip) == might_include(survey, speaker, first, chip) }
  require every chip: Chip { b.has(chip) == might_include(survey, speaker, second, chip) }
  claim a.count(chip => b.has(chip)) == might_share(survey, speaker, first, second)

  counts_on_chart(a.keys(), chip => b.has(chip))
  same_on_chart(
    chip => a.keys().has(chip) and b.has(chip),
    chip => might_include(survey, speaker, first, chip)
      and might_include(survey, speaker, second, chip),
  )
}

// The three counts that a fit goes by, for the chips that were given.
proof fn is_fit_as_given(speaker: Speaker, first: Word, second: Word, a: Set<Chip>, b: Set<Chip>) {
  require every chip: Chip { a.has(chip) == includes(speaker, first, chip) }
  require every chip: Chip { b.has(chip) == includes(speaker, second, chip) }
  claim fit_as_given(speaker, first, second)
    == fit_by_sizes(a.size, b.size, a.count(chip => b.has(chip)))

  counts_shared(speaker, first, first, a, a)
  counts_shared(speaker, second, second, b, b)
  counts_shared(speaker, first, second, a, b)
}

// The same, for the chips that might have been.
proof fn is_fit_if_shown(
  survey: Survey,
  speaker: Speaker,
  first: Word,
  second: Word,
  a: Set<Chip>,
  b: Set<Chip>,
) {
  require every chip: Chip { a.has(chip) == might_include(survey, speaker, first, chip) }
  require every chip: Chip { b.has(chip) == might_include(survey, speaker, second, chip) }
  claim fit_if_shown(survey, speaker, first, second)
    == fit_by_sizes(a.size, b.size, a.count(chip => b.has(chip)))

  counts_might_share(survey, speaker, first, first, a, a)
  counts_might_share(survey, speaker, second, second, b, b)
  counts_might_share(survey, speaker, first, second, a, b)
}

// The same, once each word has the other's chips that weren't shown for it.
proof fn is_fit_if_borrowed(
  speaker: Speaker,
  first: Word,
  second: Word,
  a: Set<Chip>,
  b: Set<Chip>,
) {
  require every chip: Chip { a.has(chip) == might_borrow(speaker, first, second, chip) }
  require every chip: Chip { b.has(chip) == might_borrow(speaker, second, first, chip) }
  claim fit_if_borrowed(speaker, first, second)
    == fit_by_sizes(a.size, b.size, a.count(chip => b.has(chip)))

  counts_as(a, a, chip => might_borrow(speaker, first, second, chip))
  counts_as(b, b, chip => might_borrow(speaker, second, first, chip))
  counts_as(
    a,
    b,
    chip => might_borrow(speaker, first, second, chip)
      and might_borrow(speaker, second, first, chip),
  )
}

proof fn counts_as(a: Set<Chip>, b: Set<Chip>, is_shared: fn(Chip) -> Bool) {
  require every chip: Chip { is_shared(chip) == (a.has(chip) and b.has(chip)) }
  claim a.count(chip => b.has(chip)) == on_chart(is_shared)

  counts_on_chart(a.keys(), chip => b.has(chip))
  same_on_chart(chip => a.keys().has(chip) and b.has(chip), is_shared)
}

proof fn same_chips_same_size(a: Set<Chip>, b: Set<Chip>) {
  claim if a.has_all(b) and b.has_all(a) { a.size == b.size }
}

// One word is around another for just the speakers who have the other inside it.
proof fn turning_round(survey: Survey, first: Word, second: Word) {
  claim compared(survey, first, second) == compared(survey, second, first)
  claim speakers_for(:around, survey, first, second) == speakers_for(:inside, survey, second, first)

  prove every speaker in survey.speakers.values() {
    (fit_for(survey, speaker, first, second) is none)
        == (fit_for(survey, speaker, second, first) is none)
      and (fit_for(survey, speaker, first, second) == some(:around))
        == (fit_for(survey, speaker, second, first) == some(:inside))
  }
}

// If either of these words sits inside the other, the findings say so.
spec fn covers(findings: [Finding], survey: Survey, a: Word, b: Word) -> Bool {
  (not seems_inside(survey, a, b) or has_nesting(findings, a, b))
    and (not seems_inside(survey, b, a) or has_nesting(findings, b, a))
}
