// These lemmas show that each part of a written list reads back as it was meant.
part of notation

proof fn a_number_reads_back(number: Int) {
  spec text = signed_decimal(number)
  claim is_range_text(text) and not text[1..].has('-') and parsed_int(text) == some(number)

  int_reads_back(number, 0)
}

proof fn a_range_reads_back(first: Int, last: Int) {
  spec (one, other) = (signed_decimal(first), signed_decimal(last))
  claim is_range_text(one) and ends_in(one) == some((first, first))
  claim is_range_text(one + "-" + other) and ends_in(one + "-" + other) == some((first, last))

  a_number_reads_back(first)
  a_number_reads_back(last)
  cut_join(one[1..], '-', other)
  prove (one + "-" + other)[1..] == one[1..] + ['-'] + other
  prove (one + "-" + other)[..1] + one[1..] == one
  prove one[..1] + one[1..] == one
}

proof fn a_step_reads_back(range: [u8], step: Int) {
  require is_range_text(range)

  spec stepped = range + "x" + signed_decimal(step)
  claim range.cut('x').0 == range and range.cut('x').1 is none
  claim stepped.cut('x').0 == range and stepped.cut('x').1 == some(signed_decimal(step))
  claim is_piece_text(stepped) and parsed_int(signed_decimal(step)) == some(step)

  a_number_reads_back(step)
  cut_join(range, 'x', signed_decimal(step))
}

proof fn joined_pieces_read_back(texts: [[u8]]) {
  require every text in texts { is_piece_text(text) }
  decreases texts.size

  spec list = texts.join(", ")
  claim pieces_in(list) == texts and not list.has('\n')
  claim (list.size == 0) == (texts.size == 0)

  last = texts.last() else return
  earlier = texts[..texts.size - 1]
  if earlier.size == 0 {
    parts_one(last, ',')
    return
  }

  joined_pieces_read_back(earlier)
  prove list == earlier.join(", ") + [','] + (" " + last)
  parts_join(earlier.join(", "), ',', " " + last)
  prove unspaced(" " + last) == last
}

proof fn evenly_spaced_frames_are_a_series(runs: [Run], step: Int) {
  require runs.size > 0 and step >= 1 and are_evenly_spaced(runs, step)
  decreases runs.size

  spec (first, last) = (runs[0].first, runs[runs.size - 1].first)
  claim first <= last and last - first == (runs.size - 1) * step
  claim every frame: Int {
    covers(runs, frame) == (first <= frame <= last and (frame - first) % step == 0)
  }

  if runs.size == 1 { return }
  evenly_spaced_frames_are_a_series(runs[..runs.size - 1], step)
  prove every frame: Int {
    if last - step < frame <= last { ((frame - first) % step == 0) == (frame == last) }
  } by {
    no_multiple_is_between_two(frame - first, runs.size - 1, step)
  }
}

proof fn no_multiple_is_between_two(number: Int, times: Int, step: Int) {
  require step >= 1 and times >= 1 and (times - 1) * step < number <= times * step
  claim (number % step == 0) == (number == times * step)
}
