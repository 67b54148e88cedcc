// Decides whether a dump ends with an unfinished frame, which `--salvage` leaves out.

import ./dump { atoms_title, item_mark }
import ./headings { Outline, Line }

// Takes a dump's text from its last heading on, and returns how much is left without an unfinished
// frame. A frame that's wrong in some other way is left for the parser to refuse.
pub fn kept_size(text: [u8]) -> Size {
  if text.contains(dump.incomplete_line) { return text.size }
  lines_end = if text.find_last('\n') is some(at) { at + 1 } else { 0 }
  (lines, cut_line) = (text[..lines_end], text[lines_end..])
  atoms_at = dump.find_atoms(lines) else {
    return if may_begin_heading(lines.lines(), cut_line) { 0 } else { text.size }
  }

  (heading, rest) = (lines[..atoms_at].lines(), text[atoms_at + atoms_title.size..])
  if not headings.is_one_heading(heading) or rest.contains(item_mark) { return text.size }
  atom_count = Outline.of(heading)?.atom_count() else return text.size
  (names, some(rows)) = rest[..rest.size - cut_line.size].cut('\n') else panic("it's a whole line")
  may_be_heading = not cut_line.is_empty() and item_mark.starts_with(cut_line)
  if rows.lines().count(row => not row.trim().is_empty()) >= atom_count {
    return if may_be_heading { lines_end } else { text.size }
  }

  // "I" may also begin a row, as iodine's does, but not one that begins with a number.
  begins_with_number = number_names.any(name => names.words().first() == name.bytes)
  if may_be_heading and begins_with_number { text.size } else { 0 }
}

const number_names = ["id", "mol", "x", "y", "z", "xu", "yu", "zu", "ix", "iy", "iz"]

// Whether these whole lines, and a part of the next, can be the start of a single heading. That
// part may look like an earlier line, as ITEM: TIMESTEP does when it's cut to ITEM: TIME.
fn may_begin_heading(lines: [[u8]], cut_line: [u8]) -> Bool {
  first = lines.first() else return not cut_line.is_empty() and may_be_title(cut_line, item_mark)
  if not dump.may_begin_frame(first) or not headings.is_one_heading(lines) { return false }
  count_at = lines.find_where(line => headings.is_count_title(line))
    else return not cut_line.contains(item_mark) or may_be_title(cut_line, item_mark)

  // From here on, each line has its own place.
  every i in count_at + 1..=lines.size { may_be_line(lines.get(i) else cut_line, i - count_at) }
}

// Whether a line, which may be cut short, can be at this place among those that end a heading.
fn may_be_line(line: [u8], place: Int) -> Bool {
  expected = Line.all.get(place) else return false
  if expected.title is some(title) {
    may_be_title(line, title)
  } else {
    not line.contains(item_mark)
  }
}

// Whether a line, which may be cut short, has this title and no other.
fn may_be_title(line: [u8], title: [u8]) -> Bool {
  title.starts_with(line) or (line.starts_with(title) and not line[1..].contains(item_mark))
}
