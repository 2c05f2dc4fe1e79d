// The account of a run that's printed, and saved beside its pictures.
import printf
import ./areas { Totals }
import ./clipping { Clip }
import ./labels { Label }
import ./pooling { Pooling }
import ./weighting { Ink, Weighting }

pub fn describe(
  band_names: [Text],
  weighting: Weighting,
  totals: Totals,
  doubted: Int,
  clips: [Clip],
  pooling: Pooling? = none,
) -> Text {
  weights(band_names, pooling?.weighting.old_ink else weighting.old_ink, weighting.new_ink)
    + (pooling.map(given => neighborhood(given, weighting.old_ink)) else "")
    + "\n"
    + shares(totals)
    + "\n{doubted.with_noun("uncertain area", "uncertain areas")}\n"
    + clipping(band_names, clips)
}

fn weights(band_names: [Text], old_ink: Ink, new_ink: Ink) -> Text {
  var text = "  old ink   new ink  weight of\n"
  for band, name in band_names {
    both = columns(old_ink.weights[band], new_ink.weights[band])
    text.add("{both}  {printf.replace_control_chars(name)}\n")
  }

  both = columns(separation(old_ink), separation(new_ink))
  text + "{both}  separation from parchment, in standard deviations\n"
}

fn neighborhood(pooling: Pooling, unpooled: Ink) -> Text {
  (side, before) = (2 * pooling.radius + 1, separation(unpooled).to_fixed(2))
  "pooled over {side} x {side} pixels; without that, old ink's separation is {before}\n"
}

fn separation(ink: Ink) -> F64 { 1.0 / ink.spread }

fn columns(old_ink: F64, new_ink: F64) -> Text { "{column(old_ink)} {column(new_ink)}" }

fn column(number: F64) -> Text { number.to_fixed(2).pad_start(9) }

fn shares(totals: Totals) -> Text {
  var text = ""
  for label in Label.all {
    count = totals[Int(label)]
    percent = 100.0 * F64(count) / F64(totals.sum(total => Int(total)))
    text.add(
      "{count.with_commas().pad_start(11)} {percent.to_fixed(1).pad_start(6)}%  {label.title}\n"
    )
  }

  text
}

fn clipping(band_names: [Text], clips: [Clip]) -> Text {
  var text = ""
  for band, name in band_names {
    if not clips[band].is_guessed { continue }
    text.add("{printf.replace_control_chars(name)} clips at {clips[band].level}\n")
  }

  text
}
