# Reviews

## 2027-01-08, of a90e51d

Two bugs. Neither loses her answers. Line A is [30.06, -1.95], [30.0645, -1.95], [30.0645, -1.9473], which is 800 m.

### Bugs, worst first

**1. A crossing that she marks as a guess can be labeled a bridge, right under the words that it isn't.**

- **Input.** On My road, open line A with the properties `{"bridge": "yes", "layer": "1"}`. Under Water, mark Guess on 200–220 m, and Ford on 100–120 m. Go to Your labels.
- **Right answer.** The guess has no `bridge`, and the page names that key. SPEC.md has the page distinguish "bridges, fords and guesses", and README.md says that "a bridge or a ford is labeled only where she could see it". The ticket does put her labels on every stretch, so the owner may prefer to keep this one. But then the page mustn't tell her that the stretch has none.
- **What it did.** 200–220 m lists `fixme=water crossing, type unknown`, with the reason "You couldn’t tell how it crosses, so it gets neither bridge nor ford", and then `bridge=yes` and `layer=1`. No key is named. The ford has both `ford=yes` and `bridge=yes`, also with no warning, and so does a Bridge that's marked on a line that had `ford=yes`.

**2. With a long name for the road, Download my line gives no file.**

- **Input.** Open line A. As the Name, give 228 Latin letters, or 76 Amharic ones such as "ሀ". Press Download my line.
- **Right answer.** She gets her file, or is told why not. The field takes the name, and README.md sets no limit on it.
- **What it did.** No file was saved, and the page said nothing. With 227 Latin letters or 75 Amharic ones, the file arrives. This was in headless Chromium on Linux, so I couldn't see whether the browser shows an error of its own. Few names are that long.

### For the owner to decide

I saw each of these. They follow README.md or the ticket, or neither rules them out, but they could hurt her.

1. **Should she be warned when a new line replaces the one that her answers are about?** Mark Trees on 0–100 m of line A and Paved on all of it, and then open line A reversed. There's no warning, and the download has `surface=paved` on the ground under the trees.
2. **Should an unanswered Kind replace her line's `highway`?** A line with `highway=unclassified` becomes `highway=road` until she marks it. `highway=primary` can't be kept at all, since the guide has no major roads. The key is named, but the download is to replace her line.
3. **Should she be told what else the download leaves out?** A part of her line that's in a GeometryCollection is ignored, so line A with its second leg in one comes back 500 m long. Heights, a feature's `id` and a Point with `ford=yes` go too, all with no word.
4. **Is `SURFACE=paved` a surface label?** Only the exact keys `surface`, `bridge` and `ford` are kept off a hidden stretch. It gets her `SURFACE=paved` and `smoothness=good`, and her `layer=1` without its bridge.
5. **Should an export's own fields become labels?** `@id=way/1` goes on every piece.
6. **Should a click outside the correction dialog drop what she has changed?** It does so with no word, though an unmarked answer gets a warning.
7. **May a long warning cover buttons?** From 768 to 1,100 pixels wide, the refusal of hotosm_rwa_roads_lines_geojson.geojson for its separate lines lies over Practice road, and at 1,024 also over My road and Labeling guide. At 1,280 it covers none. On a phone, a file name of 120 letters pushes the warning's × out of the window.
8. **Are the gaps that README.md names still acceptable?**
   - Two tabs that were scripted to save in the same millisecond lost one mark in each of six tries, with no warning. One person can't press that fast.
   - A line of 10,000 points with one added split can't be opened again from its download.
   - The coach approves of Trees on 600–720 m with Unpaved on 260–800 m, which labels the surface of 40 m that's under the trees.

### What I tried

All of it was on the built page in Chromium, mostly with real mouse and key events. Nothing else went wrong.

- **The proved rules.** Twelve random sessions of 55 steps, beside a separate model in Python: marking, moving, removing, correcting, resizing, opening and removing lines, undo, redo and reload. After each step I compared the marks, the list, one stretch's copied text, the named keys, and the download's labels, points and distances.
- **Odd labels.** `__proto__`, keys that are numbers, repeated and empty keys, `1e999`, a NUL, a lone surrogate, 255 and 256 emoji, and a value nested 3,000 deep.
- **Odd files.** Cut short, doubled, empty, UTF-16, with a byte-order mark, GPX inside CDATA, the same file twice, a loop, the pole, the 180th meridian and -0.
- **Odd entries.** Lengths, distances and pasted places in many spellings, a place on each side of the 50 m limit, and names that can't be a file's.
- **Her saved work.** Two tabs, full storage, five kinds of damaged save, a save from before labels, Start over and then Undo, and double clicks.
- **Size.** 10,000 points in 9,999 features opened in 1.2 s, and a 67 MB file in under 3 s. The list of 1,000 stretches with 30 labels each took 3.4 s.

I didn't try another browser, a real phone or a screen reader.
