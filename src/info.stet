// Describes an archive. It reads every chunk, so it also finds any changed byte.

import ./archive
import ./chunk { Span }
import ./decimal
import ./predict { Predictor }
import ./selection

pub fn report(reader: archive.Reader) -> Text {
  manifest = reader.manifest
  ranges = selection.all_ranges(manifest)
  var group_counts = List.filled(Predictor.all.size, 0)
  for stretch in reader.stretches {
    for band in reader.read(stretch, Span { start: 0, end: 0 }, ranges).bands {
      for predictor, count in band.group_counts { group_counts[predictor] += count }
    }
  }

  var text = """
    columns: {manifest.columns.names.join(" ")}
    grid: {decimal.text_of(manifest.step)}
    frames: {reader.frame_count()}
    atoms: {manifest.atom_count}
    molecules: {manifest.molecule_count()}

    """

  coordinate_count = 3.0 * F64(manifest.atom_count) * F64(reader.frame_count())
  if coordinate_count > 0.0 {
    text.add("bits per coordinate: {(8.0 * F64(reader.size) / coordinate_count).to_fixed(2)}\n")
  }

  for predictor in Predictor.all {
    text.add("groups predicted by {predictor.title}: {group_counts[Int(predictor)]}\n")
  }

  text
}
