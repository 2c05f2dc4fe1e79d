# Notes

## Rules that must always hold
1. A pixel under later ink or glare is marked as hidden on every picture. It's never painted in, and
   nothing that was measured there shows through. Glare includes each pixel, wherever it is, that's
   at its photograph's clip level, given or found, or over `--glare` times its usual level. Those
   are left out of the lighting, the samples and pooling, on the `--learn-from` page too. With
   `--clip`, no clip level is guessed.
2. Every pixel gets exactly one label.
3. A close call is labeled uncertain. It's never passed off as old ink or as bare parchment. For a
   pooled pixel, it's the pooled score that says whether old ink is a close call.
4. Transcribers are told of every area that's thick with uncertain pixels.
5. The SIMD scores agree with the plain version's, within the tolerance that README.md states. So
   do pooled scores, with a plain version that pools the same pixels.
6. The lab's files are never changed, and results appear whole or not at all. That outranks
   `--replace`, so no run removes a page's photographs or samples, whether it reads that page or
   not. Nothing is replaced without `--replace`, and a file or a link that `--out` names never is.
   The old folder stays until the new results are complete. They're the same bytes as in a new
   folder, and are never mixed with the old ones.
7. A damaged, blank or mismatched input is refused with its reason, with any options, and on the
   `--learn-from` page too. It never gives a crash or a result.
8. Pooling never changes which pixels are hidden, and never turns sure old ink into sure parchment,
   or the reverse. Nothing measured at a hidden pixel goes into another pixel's pooled levels.
9. A pixel's label and shade don't depend on `--tile` or the number of cores.

The owner has accepted the limits that README.md gives on what rules 1, 4, 6 and 7 can detect. That
on rule 6 is that `--replace` goes by names alone for a page that the run doesn't read.

## Other rules that a user would notice
- An ink's score is a close call within 0.125 of one half. Noisy samples widen that, until the
  likelier side has 95% odds.
- A score for old ink that's far below 0 is uncertain, and not parchment.
- Glare outranks later ink, and both outrank uncertain. So a black backdrop or a hole usually counts
  as hidden by later ink, and a white one as glare.
- A square is doubtful if at least a sixteenth of its visible pixels are uncertain, and those are no
  fewer than its sure old ink. Doubtful squares that share a side are one area.
- The middle half of a page is the pixels whose centers are in it. The usual level is taken from all
  of them, or from a sample of 128 by 128, and is the higher of two medians. It leaves out only the
  pixels that clip in its own photograph.
- The whole middle clips if each pixel of that sample does, in one photograph or another. The
  message names the one that clips most.
- A page is also refused with 2 if glare leaves no pixel to estimate its lighting from.
- A pixel that's marked twice counts once, and one that's marked as two kinds is an error.
- Samples are refused if old ink's separation is under 0.5 standard deviations, or later ink's is
  under 2.5.
- With `--pool`, the second learning has the same refusals, and its message mentions `--pool`. For
  later ink it uses the first learning's samples, unpooled.
- The second learning judges the rows around the samples, and holds their scores to the tolerance,
  on the `--learn-from` page too. A miss there names that page.
- A pixel whose score for old ink is far below 0 is still clear, so it can be pooled. A pooled score
  that's far below 0 is uncertain.
- A photograph is refused if a quarter of every part of it is pure black, as when its lamp failed.
  An all-black one is refused as black, and not as blank.
- The black rows that make up a twelfth of a photograph needn't be together, and a border that
  aligning left counts too.
- A TIFF is damaged if a strip's pixels overlap another's, the header or any of the first image's
  tags, or if its stated size isn't what its rows need. An odd size may be rounded up by one byte,
  and a last strip may be sized as a full one. A file that's also too short is still called damaged.
- Only a TIFF's first image is read. Names that begin with a dot are skipped, and a link that leads
  out of the page's folder is refused.
- The folder that holds `--out` has to exist.
- `--replace` exits with 3 if it can't tell whether `--out` holds any of the lab's files. Bad input
  is reported first. A folder inside the page's is replaced, unless it holds such a file, or one of
  the page's files is a link into it.
- `samples.txt` and the three pictures are known by their exact names, so `--replace` takes
  `Labels.tif` for a photograph. It looks into folders whose names begin with a dot too.
- A link inside a replaced folder is removed, and what it leads to is left alone.
- A folder can't be replaced if it's another user's, has a disk mounted in it, or is named by a path
  whose last part is `.` or `..`.
- If two runs replace the same folder at once, one may exit with 3 and say that it's busy.
- While a page is being labeled, its results are in `.partial-tree-of-NAME`, beside `--out`. A run
  that's killed leaves that behind, and the next run with the same `--out` removes it.
- If that folder can't be used, as when NAME is over 238 bytes long, the results are the same, but
  the page is held in memory, at two bytes a pixel.
