# Notes

## Open questions about the spec
- **How faint a glare has to be hidden?** A sheen that's under `--glare` isn't, and old ink beneath
  it can be labeled as parchment. Later ink beneath it is mostly uncertain, and so is given a shade.
- **Can old ink be much darker than its samples?** Its score has no upper limit, so with two or
  three photographs a stain can be labeled as sure old ink. A limit would make such a stain
  uncertain, along with any old ink that's as dark.
- **Should `--learn-from` refuse a page that the weights don't suit?** It compares only the names.
  If two photographs are swapped, the run succeeds, with an ink mostly uncertain and some old ink
  labeled as parchment. Refusing takes a limit on how pages may differ.
- **Should a dim photograph, or a black border in one, be refused?** Neither is. A dim one's noise
  is marked as specks of glare. A border that's left by aligning comes out as uncertain or as later
  ink, or with only two photographs, even as old ink.
- **How is the lighting known?** The lab supplies no photographs of a white card, so the light is
  estimated from each page's own bare parchment. If the lab has such flat fields, they would be better.
  The estimate can't follow a narrow shadow, as in a fold, where some old ink then reads as
  parchment. And a small fragment on a large backdrop isn't refused with `--learn-from`: the
  backdrop is taken for the parchment, and the whole page is mislabeled.
- **What formats does the lab use?** Uncompressed grayscale TIFF is assumed for the photographs, and
  a text file of rectangles for the samples.
- **Is the shade of an uncertain pixel "painting in"?** It's taken not to be, since it's that pixel's
  own measurement. Only hidden pixels lose their shade.
- **How large is an "area" that's thick with uncertain pixels?** It's taken to be a square of the
  `--tile` grid. A smaller patch, or one that's split among squares, may make none of them doubtful.
  Its pixels are still orange on the review page, but it isn't listed. With the usual squares, that
  can happen to a solid patch of 14 x 14 pixels.

## Rules that must always hold
1. A pixel under later ink or glare is marked as hidden, on every page that's written. It's never
   painted in, and nothing that was measured there shows through.
2. Every pixel gets exactly one label.
3. A close call is labeled uncertain. It's never passed off as old ink or as bare parchment.
4. Transcribers are told of every area that's thick with uncertain pixels.
5. The SIMD scores agree with the plain version's, within the tolerance that README.md states.
6. The lab's files are never changed, and results appear whole or not at all.
7. A damaged or mismatched input is refused with its reason. It never gives a crash or a wrong page.
8. A blank photograph, with the same level at every pixel, never gives a result. That holds with any
   options, and for the `--learn-from` page too.
9. A pixel at its photograph's clip level, given or found, is hidden on every picture, wherever it
   is on the page. With `--clip`, nothing is guessed.

## Other rules that a user would notice
- An ink's score is a close call within 0.125 of one half. Noisy samples widen that, until the
  likelier side has 95% odds.
- A score for old ink that's far below 0 is uncertain, and not parchment.
- Glare outranks later ink, and both outrank uncertain. So a black backdrop or a hole usually counts
  as hidden by later ink, and a white one as glare.
- A square is doubtful if at least a sixteenth of its visible pixels are uncertain, and those are no
  fewer than its sure old ink. Doubtful squares that share a side are one area.
- Marked pixels under glare are left out. A pixel that's marked twice counts once, and one that's
  marked as two kinds is an error.
- Samples are refused if old ink's separation is under 0.5 standard deviations, or new ink's under 2.5.
- A photograph is refused if a quarter of every part of it is pure black, as when its lamp failed.
  So is one that's pure black right across the page where the others show parchment, as when its
  copy stopped partway. That may be missed in less than a twelfth of the page's height.
- An all-black photograph is refused as black, and not as blank.
- Only a TIFF's first image is read. Names that begin with a dot are skipped, and a link that leads
  out of the page's folder is refused.
- The folder that holds `--out` has to exist.
- While a page is being labeled, its results are in `.partial-tree-of-NAME`, beside `--out`. A run
  that's killed leaves that behind, and the next run with the same `--out` removes it.
- If that folder can't be used, as when NAME is over 238 bytes long, the results are the same, but
  the page is held in memory, at two bytes a pixel.
