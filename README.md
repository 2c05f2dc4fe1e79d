# undertext

Some parchment was scraped clean and used again, so a faint older text lies under the later one.
undertext is a command that brings out that erased writing, for the people who transcribe it.

You give it aligned photographs of a page under different colors of light, and mark a few samples of
bare parchment, old ink and later ink. It learns how to weight the photographs, evens out the
lighting, and labels every pixel. It then draws the old text, and lists the areas to treat as
uncertain. What later ink or glare covers is marked as hidden, and is never painted in.

It has only been tried on made-up pages, and not on a real manuscript. Before you rely on a reading,
see [Limits](#limits) and [What is proved and what is tested](#what-is-proved-and-what-is-tested).

## Try it
From the top of this project, these commands build the program, make up a page and enhance it:

    stet build -o tmp/undertext
    tmp/undertext demo --out tmp/page
    tmp/undertext enhance tmp/page --out tmp/found

The last one prints this:

      old ink   new ink  weight of
        -3.73      0.22  365nm.tif
        -3.41      0.22  420nm.tif
        -3.86      0.52  450nm.tif
        -1.25     -0.15  470nm.tif
         1.06     -0.43  505nm.tif
         2.75     -0.87  530nm.tif
         2.98     -0.91  590nm.tif
         3.42     -0.82  625nm.tif
         1.89     -0.14  700nm.tif
         2.45     -0.19  735nm.tif
         0.12      0.45  870nm.tif
        -1.75      1.30  940nm.tif
         7.81     32.61  separation from parchment, in standard deviations

        449,102   70.9%  bare parchment
         69,924   11.0%  old ink
         43,880    6.9%  uncertain
         61,487    9.7%  hidden by later ink
          9,207    1.5%  hidden by glare

    16 uncertain areas

The first table gives each photograph's weight in finding each ink. The higher an ink's separation,
the more clearly its samples stand out from the parchment. The second table counts the pixels that
got each label.

**Open `tmp/found/enhanced.tif` to read the old text.** Then open `review.tif`, beside it, to see
where that reading is in doubt.

## What comes out
| File | What it holds |
|-|-|
| `enhanced.tif` | The old text is in gray. Pixels hidden by later ink are flat blue, and those hidden by glare are flat pink. |
| `review.tif` | This is the same picture, with uncertain pixels in orange and uncertain areas in yellow. |
| `labels.tif` | Each pixel is 0 for parchment, 1 for old ink, 2 for uncertain, 3 for hidden by later ink, or 4 for hidden by glare. |
| `uncertain.csv` | Each line gives the rectangle around an uncertain area, and its counts of pixels. |
| `summary.txt` | This is a copy of what was printed. |

The command exits with 2 for bad input, 3 if the folder can't be made or replaced, and 1 if a score
misses [the tolerance](#scores-and-the-tolerance).

## Running it on your own page
Put the page's photographs and samples in a folder, and run `undertext enhance PAGE --out FOLDER`.

A page needs two or more photographs of the same size, named `*.tif` or `*.tiff`. Each is an
uncompressed 8-bit or 16-bit grayscale TIFF, with levels proportional to the light. The parchment
has to fill most of the middle of the frame, since the lighting is estimated from it. A page is
refused if any of its photographs is blank, with the same level at every pixel. It's also refused if
a twelfth of one's height is black right across, where the others show parchment.

The folder's `samples.txt` has a rectangle on each line, in pixels from the top left corner. The
later ink is called `new_ink` there.

    # KIND X Y WIDTH HEIGHT
    parchment 410 96 20 20
    old_ink 12 14 2 8
    new_ink 70 30 6 2

Each kind needs more pixels than there are photographs. Hundreds, from all over the page, are
better.

| Option | What it does |
|-|-|
| `--out FOLDER` | Names the folder to create, which mustn't exist yet without `--replace`. |
| `--replace` | Replaces that folder if it exists, along with all that's in it, unless it holds the lab's files. |
| `--learn-from PAGE` | Uses another page's samples. Its photographs need the same names. |
| `--glare RATIO` | Counts a pixel as glare above this multiple of the usual level, or of the parchment's (1.5). |
| `--clip LEVEL` | Gives the level at which the camera clips, such as 4095, in place of a guess. |
| `--pool R` | Reads faint writing from the pixels up to R away, from 1 to 8. |
| `--tile PIXELS` | Sets the side of the squares that make up areas (32). About a letter's size is best. |
| `--verify` | Compares every pixel's SIMD scores with the plain version's, which takes seconds. |

A number in parentheses is the option's default.

### Running a page again
With `--replace`, the new results take the place of the folder that `--out` names, which then holds
just those five files. **All that was in it is removed, with no prompt and no backup.** The old
folder stays until the new results are complete, so a run that's refused leaves it as it was.

    tmp/undertext enhance tmp/page --out tmp/found --pool 1 --replace

Three rules protect the lab's files:
- A plain file or a link isn't replaced.
- A folder isn't replaced if it holds the page or the `--learn-from` page, or a photograph or the
  `samples.txt` of either.
- A folder isn't replaced if it holds, at any depth, a file or a link named `samples.txt`, or named
  as a photograph would be, other than `enhanced.tif`, `review.tif` and `labels.tif`. The message
  names one. Links to folders aren't followed.

### Faint writing
If much of a page is uncertain, `--pool R` reads each pixel from its *neighborhood*, the square of
2R + 1 pixels a side that's centered on it. **Choose R so that the square is no wider than the old
text's strokes:** 1 for strokes of 3 or 4 pixels, 2 for 5 or 6, and so on. Start low, and stop once
the writing can be read. The summary gives old ink's separation with pooling and without.

- Each pixel is first judged alone. It's *clear* unless it's hidden, a close call for later ink, or
  like no mixture of the three kinds. It's *pooled* if it's clear, and so are more than half of its
  neighborhood's places. Places off the page aren't clear. Other pixels keep their label and shade.
- A pooled pixel's levels are the means of its neighborhood's clear pixels', corrected for lighting.
- Old ink's weights and its margin for close calls are learned again, from the pooled levels of the
  marked pixels of parchment and old ink that are pooled. Each of those two kinds needs more such
  pixels than there are photographs. With `--learn-from`, both learnings use the other page.
- The pooled score gives a pixel its shade and its label. But if that would turn sure parchment into
  old ink, or the reverse, it's uncertain, so a hairline isn't wiped out or a narrow gap filled.

### Time and memory
Twelve 16-bit photographs of 8176 x 6132 pixels take 0.3 to 0.5 s and 12 MB on four cores, once the
system has them in its cache. Otherwise add the time that the disk takes to read their 1.2 GB.
`--clip` saves one reading of them, which is 0.1 s from the cache. Each core keeps a row of squares
in memory, so a `--tile` in the thousands takes about 110 MB. The doubtful squares are kept too, so
`--tile 1` can take 200 MB, or 900 MB if half the page is uncertain. `--pool` makes a run two to
three times as long, and takes up to 35 MB. Each million marked pixels add up to 0.1 s to that, or
about a second if they're scattered singly.

## How a pixel gets its label
### Scores and the tolerance
A pixel has a score for each ink, which is 0 on bare parchment and 1 on that ink's samples. One near
0.5 is a close call, and is labeled uncertain. So is a pixel that's like no mixture of the three
kinds, such as a stain. Two more scores measure that and glare. The page is divided into squares,
and those that are thick with uncertain pixels are *doubtful*. They make up the uncertain areas.

The scores are worked out on all cores with SIMD, the processor's vector instructions. The program
also has a slow *plain version* of them, in double precision, to check them by. **Each SIMD score is
within 0.001 of the plain version's,** or within 0.1% for a score beyond 1 or -1. Under glare, only
the glare score is compared. A pooled score is held to the same tolerance, against a plain version
that pools the same pixels.

### What counts as glare
A photograph's *usual level* is its median over the middle half of the page's width and height,
leaving out pixels that clip. On a large page it's taken from an even sample. A pixel is hidden by
glare, and left out of the samples and of pooling, if in any photograph:

- it clips,
- it's more than `--glare` times the usual level, or
- it's more than `--glare` times as bright as bare parchment would be in its place.

The first two are also left out when the lighting is estimated. All of this goes for the
`--learn-from` page too. A page is refused if its whole middle clips.

### Where the camera clips
Without `--clip`, each photograph is judged for itself, on the `--learn-from` page too. It clips at
its highest level if at least 16 pixels have that, and those are at least twice as many as have the
level one below. Otherwise it clips at the most that its file can hold. The summary ends with a line
such as `blue.tif clips at 3967` for each of the labeled page's photographs that's found to clip
lower than that.

## Limits
### Lighting and glare
- The lighting is estimated from the page itself, and can't follow a narrow shadow, as in a fold.
  Old ink there may be labeled as parchment.
- That estimate leaves out only what clips or is too far over the usual level. So other hidden
  pixels, such as later ink, can sway the labels of pixels elsewhere.
- Photographs can't always tell glare from lighting. **Very steep lighting needs a higher
  `--glare`,** or the brightest part of the page is hidden.
- **A sheen that's weaker than `--glare` can still mislabel ink, under it and elsewhere.** It isn't
  hidden, and it counts as lighting. The rim of a broad, soft patch of glare is such a sheen.
- If ink or a dark backdrop fills half of the middle, that sets the usual level, and the parchment
  may be hidden as glare.

### The guess at the clip level
**Give `--clip` where the guess fails,** which it can in two ways:
- It misses the level if fewer than 16 pixels clip, if even one hot pixel or a stamped caption is
  brighter, or if processing has spread the clipped pixels over several levels, as subtracting a
  dark frame or resampling can. Glare on bright parchment can then be labeled as bare parchment. If
  the level was spread, give the lowest.
- It finds a level that isn't there if the brightest pixels share one for another reason, as in a
  photograph with few levels or no noise. It's likelier if levels were scaled up, as from 8 bits to
  16, since none is then one below. Sound pixels are hidden, and the samples may be refused as
  glare. `--clip 65535` turns the guess off.

### Inks, stains and uncertain areas
- A broad area of old ink, such as an erased headpiece or initial, can pass for parchment.
- A stain, or a later ink that wasn't marked, can pass for old ink, however many photographs there
  are. Old ink's score has no upper limit, so a dark one can too.
- It takes several photographs to notice a stain at all. Two never do.
- An uncertain pixel keeps its own shade, or its pooled one. That's measured at visible pixels, and
  isn't painting in.
- An area is made of squares of the `--tile` grid. A small patch that's split among squares may be
  only orange, and not listed. A smaller `--tile` finds it.

### Faulty photographs
- A dim photograph isn't refused, and its noise may be marked as specks of glare.
- A black border, or the zeros of a copy that stopped partway, may be accepted if less than a
  twelfth of the height is black right across. It may be labeled as either ink, or as uncertain.
- A photograph that's upside down, a negative, or blank but for one pixel may be accepted.

### With `--learn-from`
- It goes by the photographs' names, so it doesn't notice if two are swapped.
- It doesn't notice a noisier page, whose close calls are then labeled as sure.
- A small fragment on a large backdrop isn't refused. The backdrop is taken for the parchment, and
  the page is mislabeled.

### With `--pool`
- **A neighborhood that's wider than the strokes blurs them.** The demo's strokes are thin, so
  pooling leaves more of that page uncertain.
- **A few large rectangles of samples make pooled labels look surer than they are,** since their
  pixels share neighbors. Mark many small ones, all over the page.

### Saving and replacing
- **For a page that the run doesn't read, `--replace` goes by names alone.** That page's photograph
  is removed if it's kept in the folder under some other name, behind a link. Even for a page that
  the run reads, a link in the middle of a chain of links is noticed only by its name.
- `--replace` exits with 3, and leaves the old folder, if a page's `samples.txt` is a link out of
  its folder and goes unread, as it does with `--learn-from`.
- The old and new folders are swapped in one step. On a disk that can't do that, such as NFS, SMB or
  exFAT, the name is missing for a moment. If the run is killed just then, the next puts it back.
- If the disk fails just after the swap, the run may exit with 3 though the new results are there.
- If standard output can't be written, the run exits with 101, though its results are saved.

## What is proved and what is tested
A proof holds for every input, where a test tries some. The proofs here mostly say what's done with
a pixel's scores. **That real ink or glare gets the right scores is only tested.** Each proof covers
one step of the work, and none follows a page all the way from its photographs to the saved files.

`stet prove --thorough` checks the proofs, and `stet test --thorough --scripts` runs the tests.
`stet prove --list-claims` prints the exact claims.

### Proved
**Labels.** These start from the pixels' scores, before any pooling.
- Each pixel gets one label and one shade, from its own scores. A pixel that scores as glare is
  always labeled hidden, and so is later ink that scores beyond a close call.
- A pixel is labeled old ink only if its score for old ink is above 0.6, and parchment only if
  that's below 0.4. It's neither unless its score for later ink is below 0.4.
- Scores within the tolerance can't swap parchment with old ink, or either with later ink.
- When the page is divided among the cores, no pixel is left out or taken twice, and each part gets
  as many labels as it has pixels.

**Glare.** These start from the levels that were read from the photographs.
- When a pixel is labeled, it's hidden by glare if it reaches any photograph's clip level, or is
  over `--glare` times its usual level. That covers the SIMD code, with `--pool` too. Finding the
  usual levels is only tested, and so is that they, the ratio and the clip levels which were given
  or found are the ones used.
- The guess at a clip level follows its rule exactly, for the pixels that it's given. That it's
  given each of a photograph's pixels once is only tested.
- No guess is made for a page that's given a clip level.

**Pooling.** These take a pixel's neighbors as given. That they're the right ones is only tested.
- A pixel is pooled exactly if it's clear, and so are more than half of its neighborhood's places. A
  hidden pixel is never clear.
- Once a pixel has been judged alone, pooling never changes whether it's hidden, or by what. It
  never turns sure old ink into sure parchment, or the reverse. That the first judgment is the same
  as in a run without `--pool` is only tested.
- A pooled pixel's label and shade follow the rules for its pooled score, and any other pixel keeps
  its own. Pooled scores within the tolerance can't swap parchment with old ink.
- In the copy of the levels that's kept for pooling, those of a pixel that isn't clear are erased to
  0. That the pooled levels come from that copy alone is only tested.
- Without `--pool`, there's no second learning and nothing is pooled.

**Pictures.** These stop at the bytes that are written for each part of the page.
- In all three pictures, a pixel is drawn from its own label and shade, and from whether its own
  square is doubtful. A hidden pixel gets only its marker, which no other pixel gets.
- Writing a part puts all of it in its own place in each picture, or else fails. That isn't proved
  of a page that's held in memory, as when `--out` has a very long name.

**Uncertain areas.** These stop at the list of areas, before it's written as text.
- A square's counts are those of its labels, and so are the totals of each label. Exactly the
  squares whose counts make them doubtful are kept, each in its place on the page.
- Every pixel of a doubtful square is inside a listed area, and the areas' counts of uncertain
  pixels add up to those squares'. So a square that's at least half uncertain, hidden pixels aside,
  is listed.

**Files.** These are about what's read and what may be changed.
- No file can crash the code that parses TIFF tags and samples, short of running out of memory. A
  TIFF that's accepted is long enough for all of its rows.
- Every sample is checked for being inside the page. That check itself is only tested.
- No page is learned from or labeled until it has passed the check for blank photographs. What that
  check finds is only tested.
- Only the code that saves the `--out` folder can change or remove a file.
- It's never asked to replace any other folder, or to replace that one without `--replace`.
- With `--replace`, nothing is saved until any folder of that name has been searched, and no file of
  the page or the `--learn-from` page was found, nor any that's named as the lab's are. The searches
  themselves are only tested, and so is that the one by names is made again just before the swap.

### Checked on every run
- The scores, pooled ones too, are held to the tolerance on one pixel in 1,021, or on all of them
  with `--verify`. If it's missed, nothing is written. It's proved that `--verify` asks for all of
  them, and that no labels come from a part of the page where a miss is found. Which pixels are then
  compared is only tested.
- Before a part of the page is drawn, it's checked once more for having as many labels as pixels.
- The limits in package.stet let nothing but `--out` and its unfinished copy be changed.

### Only tested
Tests check each of these on made-up input, and no proof covers them.
- The photographs are decoded correctly, the lighting, the weights and the scores are right, and a
  pixel's scores come from its own place in the photographs.
- A pixel at a clip level, or too far over the usual level, is left out of the samples and the
  lighting.
- The pooled levels and scores and the second learning are right, and its weights and margin are the
  ones used. A pixel is pooled with the right neighbors, whatever the `--tile` and the number of
  cores.
- A photograph is refused if it's blank, black over the parchment, or stored in a way that isn't
  read, or if the layout of its pixels contradicts its TIFF tags.
- Every part of the page is passed on to be written, and the pictures have the right file names,
  headers and colors.
- An area is no more than the rectangle around squares that share sides, and `uncertain.csv` and
  `summary.txt` have the right text.
- The code that's written for speed gives exactly the results of the tests' slow models of it.
- Results appear whole or not at all, through crashes and failed writes and syncs.
- Results that replace others are the same bytes as in a new folder, and are never mixed with the
  old ones, which stay until then. A plain file or a link isn't replaced.
