# Reviews

## 2027-01-07, at 8b429ae
Three bugs. Every page was made up, and `undertext` is the program from `stet build`.

### 1. A broad patch of glare isn't hidden, and spoils the labels far from it
Run `undertext demo --out clean` and `cp -r clean page`. Add a soft patch of glare, about 240 pixels
across at half its strength:

    import array, glob, math
    for name in glob.glob('page/*.tif'):
        data = open(name, 'rb').read()
        levels = array.array('H', data[256:])
        for i, level in enumerate(levels):
            glare = 25000 * math.exp(-((i % 960 - 400)**2 + (i // 960 - 330)**2) / 20000)
            levels[i] = min(level + int(glare), 65535)
        open(name, 'wb').write(data[:256] + levels.tobytes())

Then run `undertext enhance page --out found`, and compare `labels.tif` with that of `clean`.

**Right:** pixels over 1.5 times as bright as the parchment are hidden by glare, and later ink
elsewhere stays hidden (SPEC.md, and rule 1). README.md excuses only a sheen *under* `--glare`. A
patch as strong and 40% as wide is hidden.

**Seen:** exit 0.
- Of 4,425 pixels of bare parchment that are now over twice as bright in 365nm.tif, 3,630 are
  labeled as bare parchment.
- 1,684 pixels of later ink are labeled as bare parchment. Some, such as 934 11, have no glare.
- 2,025 pixels of bare parchment are labeled as sure old ink, half of them outside any doubtful
  square.

With `--learn-from clean`, where no sample is under the patch, those counts are 3,638, 444 and 310.
A wider patch at the page's edge (centered on 960 330, strength 20000, divisor 45000) isn't hidden
at all.

### 2. On a short page, a stopped copy is accepted beyond the stated twelfth
    undertext demo --out sound --width 900 --height 100
    rm sound/[4-8]*.tif && cp -r sound page
    truncate -s -25200 page/365nm.tif && truncate -s +25200 page/365nm.tif
    undertext enhance page --learn-from sound --out found

**Right:** exit 2, naming 365nm.tif as black. Its last 14 rows of 100 are zeros, and NOTES.md says
that only less than a twelfth of the height may be missed.

**Seen:** exit 0, with 16,808 pixels of sure old ink, where the sound page has 6,405. It's accepted
with all twelve photographs too, and with a tenth missing from a page of 150 rows. Pages of 500 and
660 rows were refused from 8.5% on.

### 3. `--replace` removes a folder that one of the page's files is a link into
    undertext demo --out page && cd page && mkdir raw store && mv 530nm.tif store
    ln -s ../store/530nm.tif raw/530nm.tif && ln -s raw/530nm.tif 530nm.tif && cd ..
    undertext enhance page --out page/raw --replace

**Right:** exit 3, with nothing changed. NOTES.md says that a folder inside the page's is replaced
"unless one of the page's files is a link into it", and rule 6 that the lab's files never change.

**Seen:** exit 0, and the lab's link `raw/530nm.tif` is gone. The next run of the page exits with 2:
`page/530nm.tif: no such file or folder`. The photograph's bytes are still in `store`.

### Known gaps, for the owner to decide
README.md or NOTES.md names each of these. Each was seen, with exit 0.
- **`enhance page1 --out page2 --replace` removes page2's photographs and samples for good.** It's
  the open question in NOTES.md, and the only way found to lose a photograph.
- A sheen under `--glare` does more than README.md says: where it lifted later ink to about the
  parchment's level, 423 of 796 pixels of that ink were labeled as sure old ink. Around a small spot
  of glare on the demo, 515 pixels of old ink were labeled as parchment.
- With two photographs, a stain was all sure old ink. So was most of a zero-filled last 4% of one.
- With `--pool 3` on faint ink, one rectangle of each kind gave 6,535 sure but wrong labels, where
  600 scattered pixels of each gave 1,136.
- A solid 14 x 14 uncertain patch on the corner of four squares isn't in `uncertain.csv`.
- One hot pixel defeats the guess at the clip level, so clipped glare was uncertain and not hidden.
- With `--learn-from`, a small fragment on a dark backdrop was all hidden as glare, and two swapped
  photographs made all the old ink uncertain.
- A dim photograph gave specks of false glare, and a fold or a black border was left uncertain.

Two more that neither file names:
- The lighting is estimated before anything is hidden. Changing only the demo's hidden pixels moved
  8 other labels to or from uncertain, or 24 with `--pool 1`. Rules 1 and 10 can be read to forbid it.
- If standard output is full, the run exits with 101 after the old folder has been replaced.

### Tried, with no fault found
- `--replace`: many spellings of `--out`, links to the page and to its parents, names that aren't
  UTF-8 or are 255 bytes long, and an old folder with a pipe and 3,000 levels in it. Also 500 runs
  that were sent a signal at random, 150 rounds of three runs at once, and a photograph cut short
  during a run. The folder always held one run's whole results.
- 1,200 odd pages with `--verify`: 2 to 33 photographs, 8 and 16 bits, down to one row. None crashed
  or missed the tolerance. On the 681 that could be pooled, `--tile` changed no label or shade, no
  hidden or sure label was reversed, and `uncertain.csv` matched a model of its own.
- Steep lighting, dense old ink, a blot in the middle, a photograph given twice, and `samples.txt`
  with odd line ends and encodings, repeats, and rectangles at the edge.
- 240 photographs, pages 40,000 pixels long, and a full-size page. The slowest took 5 s.

## 2027-01-07, a second review, at 8594a17
Three more bugs. The code hasn't changed, so 1 to 3 still stand. Each bug below starts from
`undertext demo --out clean`, `undertext enhance clean --out before` and `cp -r clean page`. Counts
compare `labels.tif` with that of `before`. Bugs 4 and 5 change the page with this:

    import array, glob
    def edit(change):
        for band, name in enumerate(sorted(glob.glob('page/*.tif'))):
            data = open(name, 'rb').read()
            levels = array.array('H', data[256:])
            for i, level in enumerate(levels):
                levels[i] = min(int(change(band, i % 960, i // 960, level)), 65535)
            open(name, 'wb').write(data[:256] + levels.tobytes())

### 4. Thin streaks of glare on 5% of a page mislabel the rest of it, even if they clip
Add streaks, as on wrinkled parchment, to four photographs. They cover a fifth of the frame's middle.

    streak = lambda x, y: 280 <= x < 680 and 190 <= y < 470 and (x + y) % 20 < 6
    edit(lambda band, x, y, level: level * 1.8 if band < 4 and streak(x, y) else level)

Then run `undertext enhance page --out found`, with and without `--learn-from clean`.

**Right:** the streaks are hidden, since they're over `--glare` (rule 1), and the rest is labeled
about as before. The parchment still fills most of the middle, as README.md asks.

**Seen:** exit 0.
- Of the streaks' 33,600 pixels, 13,000 are labeled as bare parchment and 1,999 as sure old ink.
- With `--learn-from clean`, **80,273 pixels of untouched parchment are sure old ink**, which is
  more than all of the real old ink. Of those, 70,229 are outside any doubtful square.
- Unlike bug 1, it also happens when the glare is hidden. With the streaks at 65535 in every
  photograph, `--learn-from clean` labels 240,329 pixels of parchment and 40,631 of old ink as hidden
  by later ink.

### 5. A broad area of old ink is labeled as bare parchment
Fill the top 80 rows with the demo's own old ink, like an erased headpiece:

    before = open('before/labels.tif', 'rb').read()[1792:]
    ink = [.115, .11, .1, .085, .06, .04, .02, .01, .005, 0, 0, 0]
    bare = lambda x, y: y < 80 and before[960 * y + x] == 0
    edit(lambda band, x, y, level: level * (1 - ink[band]) if bare(x, y) else level)

Drop the samples there, with `awk '$3 >= 80' clean/samples.txt > page/samples.txt`. Then run
`undertext enhance page --out found`.

**Right:** those rows are old ink, or at worst uncertain, since the ink is as strong as the samples'.
README.md's limits excuse lost old ink only in a narrow shadow or under a sheen.

**Seen:** exit 0. Of 64,990 pixels of old ink there, 42,428 are sure bare parchment, and 25,770 of
those are outside any doubtful square. A 150 x 150 patch in the corner, like an initial, loses about
half of its ink in the same way.

### 6. A TIFF whose tags contradict each other is read as a photograph
Change one byte, so that the file says 8 bits a pixel, while its strip's size is still that for 16:

    printf '\010' | dd of=page/365nm.tif bs=1 seek=42 conv=notrunc
    undertext enhance page --out found

**Right:** exit 2, naming 365nm.tif as damaged (rule 7).

**Seen:** exit 0, with 120,303 pixels of parchment and 20,469 of old ink hidden as glare. A zero at
byte 79, which starts the pixels inside the TIFF's header, is accepted too, and hides 1,305 pixels of
old ink. So are strips that partly overlap.

### More gaps, for the owner to decide
Each was seen, with exit 0. README.md's limits come near the first two, but don't say this much.
- **A second later ink that wasn't marked can be sure old ink.** With all twelve photographs, 3,688
  of 5,777 pixels of a pale brown one were, and none was hidden. Once marked, it was hidden. Later
  ink at 35% of its strength was mostly bare parchment, even with five samples on it.
- A tea-colored stain, 200 x 200 and up to 20% dark, was sure old ink with all twelve photographs,
  and in no listed area. README.md suggests that several photographs will notice a stain.
- `--learn-from` keeps the other page's margin for close calls. With three photographs and 4% more
  noise, 69,994 pixels of parchment were sure old ink, against 3,587 with the page's own samples.
  Most were in doubtful squares.
- A photograph that's upside down, a negative, or blank but for one pixel isn't refused.
- `--replace` exits with 3 if the page's `samples.txt` is a link out of its folder, even with
  `--learn-from`, which doesn't read it. The same run into a new folder succeeds.

### Tried, with no fault found
- Backdrops of ten shades around the page, a large hole, an overexposed photograph, two leaves of
  different brightness, and 100 draws of just 16 marked pixels of each kind.
- TIFFs of either byte order, with strips in reverse. Of 1,536 changes to one byte of the tags, none
  crashed. On a page of 400 rows, every copy that stopped from 4% to 92% short was refused.
- One to four cores, with and without `--pool`: the same bytes. Each option at its limits, and demos
  of eight odd sizes with `--verify`.
- Odd names for photographs, a folder or a pipe named `*.tif`, a page or a link named
  `.partial-tree-of-NAME`, `--out` as the working folder, and limits on file size and open files.
  No photograph or earlier result was lost.
- A 4000 x 3000 page with every sure pixel marked singly: 2.4 s with `--pool 8`.
