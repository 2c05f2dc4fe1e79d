# undertext

Brings out the erased writing beneath a manuscript's later text. From aligned photographs under
different colors of light, and a few marked samples, it learns how to weight the photographs. Then
it evens out the lighting, combines them and labels every pixel, using SIMD on all cores.

Build it with `stet build -o tmp/undertext`, and try it on a made-up page:

    tmp/undertext demo --out tmp/page
    tmp/undertext enhance tmp/page --out tmp/found

Twelve 16-bit photographs of 8176 x 6132 pixels take 0.3 to 0.5 s and 12 MB on four cores, once the
system has them in its cache. Otherwise add the time that the disk takes to read their 1.2 GB.
`--clip` saves one reading of them, which is 0.1 s from the cache. Each core keeps a row of squares
in memory, so a `--tile` in the thousands takes about 110 MB. The doubtful squares are kept too, so
`--tile 1` can take 200 MB, or 900 MB if half the page is uncertain. `--pool` makes a run two to
three times as long, and takes up to 35 MB. Each million marked pixels add up to 0.1 s to that, or
about a second if they're scattered singly.

## What goes in
A page is a folder with two or more photographs of the same size, named `*.tif` or `*.tiff`. Each is
an uncompressed 8-bit or 16-bit grayscale TIFF, with levels proportional to the light. The parchment
has to fill most of the middle of the frame, since the lighting is estimated from it. A page is
refused if any of its photographs is blank, with the same level at every pixel.

The folder's `samples.txt` has a rectangle on each line, in pixels from the top left corner:

    # KIND X Y WIDTH HEIGHT
    parchment 410 96 20 20
    old_ink 12 14 2 8
    new_ink 70 30 6 2

Each kind needs more pixels than there are photographs. Hundreds, from all over the page, are better.

| Option | What it does |
|-|-|
| `--out FOLDER` | Names the folder to create, which mustn't exist yet without `--replace` |
| `--replace` | Replaces that folder if it exists, along with all that's in it, unless it holds the lab's files |
| `--learn-from PAGE` | Uses another page's samples. Its photographs need the same names |
| `--glare RATIO` | Counts a pixel as glare above this multiple of the usual level, or of the parchment's (1.5) |
| `--clip LEVEL` | Gives the level at which the camera clips, such as 4095, in place of a guess |
| `--pool R` | Reads faint writing from the pixels up to R away, from 1 to 8 |
| `--tile PIXELS` | Sets the side of the squares that make up areas (32). About a letter's size is best |
| `--verify` | Compares every pixel's SIMD scores with the plain version's, which takes seconds |

## What counts as glare
A photograph's *usual level* is its median over the middle half of the page's width and height,
leaving out pixels that clip. On a large page it's taken from an even sample. A pixel is hidden by
glare, and left out of the samples and of pooling, if in any photograph:

- it clips,
- it's more than `--glare` times the usual level, or
- it's more than `--glare` times as bright as bare parchment would be in its place.

The first two are also left out when the lighting is estimated. All of this goes for the
`--learn-from` page too. A page is refused if its whole middle clips.

Photographs can't always tell glare from lighting, so the rule has two limits:
- **Very steep lighting needs a higher `--glare`,** or the brightest part of the page is hidden.
- **A weaker sheen can still mislabel ink, under it and elsewhere.** It isn't hidden, and it counts
  as lighting. The rim of a broad, soft patch of glare is such a sheen.

## Where the camera clips
Without `--clip`, each photograph is judged for itself, on the `--learn-from` page too. It clips at
its highest level if at least 16 pixels have that, and those are at least twice as many as have the
level one below. Otherwise it clips at the most that its file can hold. The summary ends with a line
such as `blue.tif clips at 3967` for each of the labeled page's photographs that's found to clip
lower than that.

**This is a guess, so give `--clip` where it fails:**
- It misses the level if fewer than 16 pixels clip, if even one hot pixel or a stamped caption is
  brighter, or if processing has spread the clipped pixels over several levels, as subtracting a
  dark frame or resampling can. Glare on bright parchment can then be labeled as bare parchment. If
  the level was spread, give the lowest.
- It finds a level that isn't there if the brightest pixels share one for another reason, as in a
  photograph with few levels or no noise. It's likelier if levels were scaled up, as from 8 bits to
  16, since none is then one below. Sound pixels are hidden, and the samples may be refused as
  glare. `--clip 65535` turns the guess off.

## Faint writing
If much of a page is uncertain, `--pool R` reads each pixel from its *neighborhood*, the square of
2R + 1 pixels a side that's centered on it. **Choose R so that the square is no wider than the old
text's strokes:** 1 for strokes of 3 or 4 pixels, 2 for 5 or 6, and so on. Start low, and stop once
the writing can be read. The summary gives old ink's separation with pooling and without.

- Each pixel is first judged alone. It's *clear* unless it's hidden, a close call for later ink, or
  like no mixture of the three kinds. It's *pooled* if it's clear, and so are more than half of its
  neighborhood's places. Places off the page aren't clear. Other pixels keep their label and shade.
- A pooled pixel's levels are the means of its neighborhood's clear pixels', corrected for lighting.
- Old ink's weights and its margin for close calls are learned again, from the pooled levels of the
  marked pixels of parchment and old ink that are pooled. Each of those two kinds needs more such
  pixels than there are photographs. With `--learn-from`, both learnings use the other page.
- The pooled score gives a pixel its shade and its label. But if that would turn sure parchment into
  old ink, or the reverse, it's uncertain, so a hairline isn't wiped out or a narrow gap filled.

It has two limits:
- **A neighborhood that's wider than the strokes blurs them.** The demo's strokes are thin, so
  pooling leaves more of that page uncertain.
- **A few large rectangles of samples make pooled labels look surer than they are,** since their
  pixels share neighbors. Mark many small ones, all over the page.

## What comes out
| File | What it holds |
|-|-|
| `enhanced.tif` | The old text in gray. Pixels hidden by later ink are flat blue, and by glare flat pink |
| `review.tif` | The same, with uncertain pixels in orange and uncertain areas in yellow |
| `labels.tif` | For each pixel: 0 parchment, 1 old ink, 2 uncertain, 3 hidden by later ink, 4 hidden by glare |
| `uncertain.csv` | The rectangle around each uncertain area, and its counts of pixels |
| `summary.txt` | The weights, how well they separate the samples, the labels' counts, and any clip levels that were found. It's also printed |

It exits with 2 for bad input, 3 if the folder can't be made or replaced, and 1 if the tolerance is
missed.

## Running a page again
    tmp/undertext enhance tmp/page --out tmp/found --pool 1 --replace

With `--replace`, the new results take the place of the folder that `--out` names, which then holds
just those five files. **All that was in it is removed, with no prompt and no backup.** The old
folder stays until the new results are complete, so a run that's refused leaves it as it was.

- A plain file or a link is never replaced.
- Nor is a folder that holds the page or the `--learn-from` page, or a photograph or `samples.txt`
  of either.
- Nor is one that holds, at any depth, a file or a link named `samples.txt`, or named as a
  photograph would be, other than `enhanced.tif`, `review.tif` and `labels.tif`. The message names
  one. Links to folders aren't followed. **This goes by names alone,** so a photograph of another
  page isn't noticed if it's kept there under some other name, behind a link.
- The two folders are swapped in one step. On a disk that can't do that, such as NFS, SMB or exFAT,
  the name is missing for a moment. If the run is killed just then, the next one puts it back.
- If the disk fails just after the swap, the run may exit with 3 though the new results are there.

## Scores and the tolerance
A pixel has a score for each ink, which is 0 on bare parchment and 1 on that ink's samples. One near
0.5 is a close call, and is labeled uncertain. So is a pixel that's like no mixture of the three
kinds, such as a stain. Two more scores measure that and glare. It takes several photographs to
notice a stain. Two never do, and with any number it may still pass for old ink.

**Each SIMD score is within 0.001 of the plain, double-precision version's,** or within 0.1% for a
score beyond 1 or -1. Under glare, only the glare score is compared. A pooled score is held to the
same tolerance, against a plain version that pools the same pixels.

## Limits
- The lighting is estimated from the page itself, and can't follow a narrow shadow, as in a fold.
  Old ink there may be labeled as parchment. With `--learn-from`, a small fragment on a large
  backdrop isn't refused: the backdrop is taken for the parchment, and the page is mislabeled.
- If ink or a dark backdrop fills half of the middle, that sets the usual level, and the parchment
  may be hidden as glare.
- A broad area of old ink, such as an erased headpiece or initial, can pass for parchment.
- A stain, or a later ink that wasn't marked, can pass for old ink, however many photographs there
  are. Old ink's score has no upper limit, so a dark one can too.
- An uncertain pixel keeps its own shade, or its pooled one. That's measured at visible pixels, and
  isn't painting in.
- `--learn-from` goes by the photographs' names, so it doesn't notice if two are swapped. Nor does
  it notice a noisier page, whose close calls are then labeled as sure.
- A dim photograph isn't refused, and its noise may be marked as specks of glare. Nor is a black
  border in one, which may be labeled as either ink, or as uncertain. But it's refused if a twelfth
  of its height is black right across, where the others show parchment.
- An area is made of squares of the `--tile` grid. A small patch that's split among squares may be
  only orange, and not listed. A smaller `--tile` finds it.

## How sure it is
A page is labeled and drawn in strips of rows. `stet prove --list-claims` has the exact claims.

The proofs say what's done with a pixel's scores. **That real ink or glare gets the right scores is
only tested.** Scores depend on the lighting, which is estimated from all of the page but what clips
or is too far over the usual level. So other hidden pixels, such as later ink, can sway other pixels'
labels.

**Proved about labels.** These proofs start from a row's scores, before any pooling.
- A row's pixels each get one label and one shade, from their own scores. A pixel that scores as
  glare is always labeled hidden, and so is later ink that scores beyond a close call.
- A pixel is labeled old ink only if its score for old ink is above 0.6, and parchment only if
  that's below 0.4. It's neither unless its score for later ink is below 0.4.
- Scores within the tolerance can't swap parchment with old ink, or either with later ink.
- The strips cover each row of the page once, and reading one gives as many labels as it has pixels.

**Proved about pooling.** These are about one row, and the rows around it that it's given.
- A pixel is pooled exactly if it's clear, and so are more than half of its neighborhood's places. A
  hidden pixel is never clear.
- Once a pixel has been judged alone, pooling never changes whether it's hidden, or by what. It
  never turns sure old ink into sure parchment, or the reverse. That the first judgment is the same
  as in a run without `--pool` is only tested.
- A pooled pixel's label and shade follow the rules for its pooled score, and any other pixel keeps
  its own. Pooled scores within the tolerance can't swap parchment with old ink.
- In the rows that are kept for pooling, every level of a pixel that isn't clear is erased to 0.
  That the pooled levels come from those rows alone is only tested.
- Without `--pool`, there's no second learning and no strip is pooled.

**Proved about clipping and glare**
- The guess at a clip level follows its rule exactly, for the pixels that it's given. That it's
  given each of a photograph's pixels once is only tested.
- No guess is made for a page that's given a clip level.
- When a row is labeled, each pixel that reaches any photograph's clip level, or is over `--glare`
  times its usual level, is labeled as hidden by glare. That starts from the row's levels, and covers
  the SIMD code, with `--pool` too. Finding the usual levels is only tested, and so is that they,
  the ratio and the clip levels which were given or found are the ones used.

**Proved about pictures.** These stop at the bytes that are written for a strip.
- In all three pictures, a pixel is drawn from its own label and shade, and from whether its own
  square is doubtful. A hidden pixel gets only its marker, which no other pixel gets.
- Writing a strip to the files writes all of its rows to each picture, at their own offsets, or else
  fails. That isn't proved of a page that's held in memory, as when `--out` has a very long name.

**Proved about uncertain areas.** These stop at the list of areas, before it's written as text.
- A square's counts are those of its labels, and so are the totals of each label. Exactly the
  squares whose counts make them doubtful are kept, each in its place on the page.
- Every pixel of a doubtful square is inside a listed area, and the areas' counts of uncertain
  pixels add up to those squares'. So a square that's at least half uncertain, hidden pixels aside,
  is listed.

**Proved about files**
- No file can crash the code that parses TIFF tags and samples, short of running out of memory. A
  TIFF that's accepted is long enough for all of its rows.
- Every sample is checked for being inside the page. That check itself is only tested.
- No page is learned from or labeled until it has passed the check for blank photographs. What that
  check finds is only tested.
- Only the code that saves the `--out` folder can change or remove a file.
- It's never asked to replace any other folder, or to replace that one without `--replace`.
- With `--replace`, nothing is saved until any folder of that name has been searched, and no file of
  the page or the `--learn-from` page was found, nor any that's named as the lab's are. The searches
  themselves are only tested, and so is that the one by names is made again just before the swap.

**Checked on every run**
- The tolerance, for pooled scores too, on one pixel in 1,021, or on all of them with `--verify`. If
  it's missed, nothing is written. It's proved that `--verify` asks for all of them, and that a miss
  that's found fails its strip. Which pixels are then compared is only tested.
- That a strip has as many labels as pixels, once more before it's drawn.
- That nothing but `--out` and its unfinished copy is changed, by the limits in package.stet.

**Only tested**
- Decoding the photographs, the lighting, the learning and the scores themselves, and that a pixel's
  scores come from its own place in the photographs.
- That a pixel at a clip level, or too far over the usual level, is left out of the samples and the
  lighting.
- The pooled levels and scores, the second learning, and that its weights and margin are the ones
  used. Also that a row is pooled with the right rows around it, whatever the `--tile` and the
  number of cores.
- That a photograph is refused if it's blank, black over the parchment, or stored in a way that
  isn't read, or if its strips contradict its tags.
- That every strip is passed on to be written, and the pictures' file names, headers and colors.
- That an area is no more than the rectangle around squares that share sides, and the text of
  `uncertain.csv` and `summary.txt`.
- That the tuned code gives exactly the results of the plain code that it replaced.
- That results appear whole or not at all, through crashes and failed writes and syncs.
- That results which replace others are the same bytes as in a new folder, and are never mixed with
  the old ones, which stay until then. Also that a plain file or a link isn't replaced.

The test pages are made up, and no real manuscript has been tried.
