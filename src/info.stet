// Describes an archive. It reads every chunk, so it also finds any damage.

import ./archive
import ./chunk { Span }
import ./decimal
import ./predict { Predictor }

pub fn report(reader: archive.Reader) -> Text {
  manifest = reader.manifest
  all_bundles = List<Size>.filled_by(manifest.layout.bundles.size, number => number)
  var group_counts = List.filled(Predictor.all.size, 0)
  for stretch in reader.stretches {
    for decoded in reader.read(stretch, Span { start: 0, end: 0 }, all_bundles).chunks {
      for predictor in decoded.predictors { group_counts[Int(predictor)] += 1 }
    }
  }

  var text = """
    columns: {manifest.roster.columns.names.join(" ")}
    grid: {decimal.text_of(manifest.step)}
    frames: {reader.frame_count()}
    atoms: {manifest.roster.atom_count()}
    molecules: {Set.of(manifest.layout.molecules).size}

    """

  coordinate_count = 3.0 * F64(manifest.roster.atom_count()) * F64(reader.frame_count())
  if coordinate_count > 0.0 {
    text.add("bits per coordinate: {(8.0 * F64(reader.size) / coordinate_count).to_fixed(2)}\n")
  }

  for predictor in Predictor.all {
    text.add("groups predicted by {predictor.title}: {group_counts[Int(predictor)]}\n")
  }

  text
}
