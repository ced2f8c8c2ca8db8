// These lemmas show that each part of a written list reads back as it was meant.
part of notation

proof fn a_number_reads_back(number: Int) {
  spec text = signed_decimal(number)
  claim is_range_text(text) and not text[1..].has('-') and parsed_int(text) == some(number)
}

proof fn a_range_reads_back(first: Int, last: Int) {
  spec (one, other) = (signed_decimal(first), signed_decimal(last))
  claim is_range_text(one) and ends_in(one) == some((first, first))
  claim is_range_text(one + "-" + other) and ends_in(one + "-" + other) == some((first, last))

  a_number_reads_back(first)
  cut_join(one[1..], '-', other)
}

proof fn joined_pieces_read_back(texts: [[u8]]) {
  require every text in texts { is_piece_text(text) }
  decreases texts.size

  spec list = texts.join(", ")
  claim pieces_in(list) == texts and not list.has('\n')
  claim (list.size == 0) == (texts.size == 0)

  last = texts.last() else return
  earlier = texts[..texts.size - 1]
  if earlier.size == 0 { return }

  joined_pieces_read_back(earlier)
  parts_join(earlier.join(", "), ',', " " + last)
}

proof fn commas_and_spaces_come_in_pairs(texts: [[u8]]) {
  require every text in texts { is_piece_text(text) }
  decreases texts.size

  spec list = texts.join(", ")
  claim every at in 0..list.size {
    (if list[at] == ',' { at + 1 < list.size and list[at + 1] == ' ' })
      and (if list[at] == ' ' { at > 0 and list[at - 1] == ',' })
  }

  if texts.size > 1 { commas_and_spaces_come_in_pairs(texts[..texts.size - 1]) }
}

proof fn evenly_spaced_frames_are_a_series(runs: [Run], step: Int) {
  require runs.size > 0 and step >= 1 and are_evenly_spaced(runs, step)
  decreases runs.size

  spec (first, last) = (runs[0].first, runs[runs.size - 1].first)
  claim first <= last and last - first == (runs.size - 1) * step
  claim every frame: Int {
    covers(runs, frame) == (first <= frame <= last and (frame - first) % step == 0)
  }

  if runs.size == 1 { return }
  evenly_spaced_frames_are_a_series(runs[..runs.size - 1], step)
}
