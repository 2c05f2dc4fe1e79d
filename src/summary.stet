// The account of a run that's printed, and saved beside its pictures.
import printf
import ./areas { Totals }
import ./labels { Label }
import ./weighting { Ink, Weighting }

pub fn describe(
  band_names: [Text],
  learned: Weighting,
  totals: Totals,
  doubted: Int,
  guessed_clip_levels: [u16?],
) -> Text {
  weights(band_names, learned)
    + "\n"
    + shares(totals)
    + "\n{doubted.with_noun("uncertain area", "uncertain areas")}\n"
    + clipping(band_names, guessed_clip_levels)
}

fn weights(band_names: [Text], learned: Weighting) -> Text {
  var text = "  old ink   new ink  weight of\n"
  for band, name in band_names {
    (old_ink, new_ink) = (learned.old_ink.weights[band], learned.new_ink.weights[band])
    text.add("{column(old_ink)} {column(new_ink)}  {printf.replace_control_chars(name)}\n")
  }

  (old_ink, new_ink) = (separation(learned.old_ink), separation(learned.new_ink))
  text + "{column(old_ink)} {column(new_ink)}  separation from parchment, in standard deviations\n"
}

fn separation(ink: Ink) -> F64 { 1.0 / ink.spread }

fn column(number: F64) -> Text { number.to_fixed(2).pad_start(9) }

fn shares(totals: Totals) -> Text {
  var text = ""
  for label in Label.all {
    count = totals[Int(label)]
    percent = 100.0 * F64(count) / F64(totals.sum(total => Int(total)))
    text.add(
      "{count.with_commas().pad_start(11)} {percent.to_fixed(1).pad_start(6)}%  {label.title}\n"
    )
  }

  text
}

fn clipping(band_names: [Text], levels: [u16?]) -> Text {
  var text = ""
  for band, name in band_names {
    level = levels[band] else continue
    text.add("{printf.replace_control_chars(name)} clips at {level}\n")
  }

  text
}
