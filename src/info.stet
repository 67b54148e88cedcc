// Describes an archive. It decodes every frame, so it also finds any damage that unpack would.

import ./archive
import ./chunk { Span }
import ./decimal
import ./predict { Predictor }
import ./selection

pub fn report(take reader: archive.Reader) -> Text {
  chosen = selection.all(edit reader.manifest)
  manifest = reader.manifest
  var group_counts = List.filled(Predictor.all.size, 0)
  for stretch in reader.stretches {
    bands = reader.read(stretch, Span { start: 0, end: stretch.frame_count }, chosen.ranges).bands
    var rows = List<u32>()
    for time in 0..stretch.frame_count { _ = chosen.reorder(bands, time, edit rows) }
    for band in bands {
      for predictor, count in band.group_counts { group_counts[predictor] += count }
    }
  }

  var text = """
    columns: {manifest.columns.names.join(" ")}
    grid: {decimal.text_of(manifest.step)}
    frames: {reader.frame_count()}
    atoms: {manifest.atom_count}
    molecules: {manifest.molecule_count()}

    """

  coordinate_count = 3.0 * F64(manifest.atom_count) * F64(reader.frame_count())
  if coordinate_count > 0.0 {
    text.add("bits per coordinate: {(8.0 * F64(reader.size) / coordinate_count).to_fixed(2)}\n")
  }

  for predictor in Predictor.all {
    text.add("groups predicted by {predictor.title}: {group_counts[Int(predictor)]}\n")
  }

  text
}
