# Reviews

## 2027-01-08, of a90e51d

Two bugs. Neither loses her answers. Line A is [30.06, -1.95], [30.0645, -1.95], [30.0645, -1.9473], which is 800 m.

### Bugs, worst first

**1. A crossing that she marks as a guess can be labeled a bridge, right under the words that it isn't.**

- **Input.** On My road, open line A with the properties `{"bridge": "yes", "layer": "1"}`. Under Water, mark Guess on 200–220 m, and Ford on 100–120 m. Go to Your labels.
- **Right answer.** The guess has no `bridge`, and the page names that key. SPEC.md has the page distinguish "bridges, fords and guesses", and README.md says that "a bridge or a ford is labeled only where she could see it". The ticket does put her labels on every stretch, so the owner may prefer to keep this one. But then the page mustn't tell her that the stretch has none.
- **What it did.** 200–220 m lists `fixme=water crossing, type unknown`, with the reason "You couldn’t tell how it crosses, so it gets neither bridge nor ford", and then `bridge=yes` and `layer=1`. No key is named. The ford has both `ford=yes` and `bridge=yes`, also with no warning, and so does a Bridge that's marked on a line that had `ford=yes`.

**2. With a long name for the road, Download my line gives no file.**

- **Input.** Open line A. As the Name, give 228 Latin letters, or 76 Amharic ones such as "ሀ". Press Download my line.
- **Right answer.** She gets her file, or is told why not. The field takes the name, and README.md sets no limit on it.
- **What it did.** No file was saved, and the page said nothing. With 227 Latin letters or 75 Amharic ones, the file arrives. This was in headless Chromium on Linux, so I couldn't see whether the browser shows an error of its own. Few names are that long.

### For the owner to decide

I saw each of these. They follow README.md or the ticket, or neither rules them out, but they could hurt her.

1. **Should she be warned when a new line replaces the one that her answers are about?** Mark Trees on 0–100 m of line A and Paved on all of it, and then open line A reversed. There's no warning, and the download has `surface=paved` on the ground under the trees.
2. **Should an unanswered Kind replace her line's `highway`?** A line with `highway=unclassified` becomes `highway=road` until she marks it. `highway=primary` can't be kept at all, since the guide has no major roads. The key is named, but the download is to replace her line.
3. **Should she be told what else the download leaves out?** A part of her line that's in a GeometryCollection is ignored, so line A with its second leg in one comes back 500 m long. Heights, a feature's `id` and a Point with `ford=yes` go too, all with no word.
4. **Is `SURFACE=paved` a surface label?** Only the exact keys `surface`, `bridge` and `ford` are kept off a hidden stretch. It gets her `SURFACE=paved` and `smoothness=good`, and her `layer=1` without its bridge.
5. **Should an export's own fields become labels?** `@id=way/1` goes on every piece.
6. **Should a click outside the correction dialog drop what she has changed?** It does so with no word, though an unmarked answer gets a warning.
7. **May a long warning cover buttons?** From 768 to 1,100 pixels wide, the refusal of hotosm_rwa_roads_lines_geojson.geojson for its separate lines lies over Practice road, and at 1,024 also over My road and Labeling guide. At 1,280 it covers none. On a phone, a file name of 120 letters pushes the warning's × out of the window.
8. **Are the gaps that README.md names still acceptable?**
   - Two tabs that were scripted to save in the same millisecond lost one mark in each of six tries, with no warning. One person can't press that fast.
   - A line of 10,000 points with one added split can't be opened again from its download.
   - The coach approves of Trees on 600–720 m with Unpaved on 260–800 m, which labels the surface of 40 m that's under the trees.

### What I tried

All of it was on the built page in Chromium, mostly with real mouse and key events. Nothing else went wrong.

- **The proved rules.** Twelve random sessions of 55 steps, beside a separate model in Python: marking, moving, removing, correcting, resizing, opening and removing lines, undo, redo and reload. After each step I compared the marks, the list, one stretch's copied text, the named keys, and the download's labels, points and distances.
- **Odd labels.** `__proto__`, keys that are numbers, repeated and empty keys, `1e999`, a NUL, a lone surrogate, 255 and 256 emoji, and a value nested 3,000 deep.
- **Odd files.** Cut short, doubled, empty, UTF-16, with a byte-order mark, GPX inside CDATA, the same file twice, a loop, the pole, the 180th meridian and -0.
- **Odd entries.** Lengths, distances and pasted places in many spellings, a place on each side of the 50 m limit, and names that can't be a file's.
- **Her saved work.** Two tabs, full storage, five kinds of damaged save, a save from before labels, Start over and then Undo, and double clicks.
- **Size.** 10,000 points in 9,999 features opened in 1.2 s, and a 67 MB file in under 3 s. The list of 1,000 stretches with 30 labels each took 3.4 s.

I didn't try another browser, a real phone or a screen reader.

## 2027-01-08, of fc97dd7

A second look at the same code, where the review above didn't go. Two more bugs. Neither loses a marked answer.

### Bugs, worst first

**1. On a phone, scrolling down to Mark it can change the part that she picked, and so put a surface under the trees.**

- **Input.** Use a touch screen of 390 by 664, and the practice road. Under Hidden, pick Trees, and drag across 580–740 m. Mark it is below the window, so scroll down: put a finger on the handles' track, 290 pixels from the left and on neither handle, and swipe straight up. Press Mark it. Then mark Unpaved on 260–800 m.
- **Right answer.** Trees is on 580–740 m, and that part has no surface. She only scrolled, and a swipe that begins on the picture just above does leave her distances alone.
- **What it did.** The page scrolled, and Starts at became 651. It marked Trees on 651–740 m with no warning, so 580–651 m got `surface=unpaved` and no `fixme`. The new number does show, if she reads it again. The band that does this is about 44 pixels tall and as wide as the strip, and it's in the middle of her first screen. It also changes a part that's offered: under Kind, the same swipe turned 0–800 m into 0–612 m, and Mark it and go on marked just that. It happens on My road too. This was in Chromium's touch emulation.

**2. An Arabic landmark at the end splits the road's length from its unit.** This is only how it looks.

- **Input.** On My road, open line A, and give "السوق" as the Landmark at the end.
- **Right answer.** The strip's end shows the landmark and then "800 m", as it does for "the farm".
- **What it did.** From left to right it shows "800", the landmark, and "m". If the landmark ends in a number, as "طاحونة رقم 3" does, the two numbers come together as "800 3".

### For the owner to decide

I saw each of these too.

1. **Should "Can’t tell" take off a surface that her line had?** Mark Unpaved on all of line A, download it, and open the download. Then mark Can’t tell on 0–400 m. That part keeps `surface=unpaved`, as "It was on your line.", and no key is named, though the choice says "No label is better than a wrong one." It follows the ticket, but she can't take back her own earlier answer without giving up her line.
2. **Should the coach approve of a surface on all of the hidden part?** The review above found 40 m, but it can be all 160. Skip Hidden, and mark Paved on 0–260 m and 580–740 m, and Unpaved on the rest. Under Surface it says "That’s how an experienced mapper would see it." README.md does say that it checks each question by itself.
3. **Does it need to work in high contrast?** With forced colors, the answer that she has picked looks just like the others, and so do seen and guessed stretches on the strip.
4. **Does it need to run from a folder?** site/dist works only at the top of a site. Served at /dist/, it shows only "This page did not load fully." Opened as a file, it asks to be put on a web server. README.md says "with no server", and mentions neither.
5. **May a thin stretch at an end of the road be out of reach?** README.md excuses only one that's between two other thin ones. On a road of 20,000 m with a Bridge on 10–30 m and a Street on 0–100 m, stretch 1 is 4 pixels wide at 1,280, and another bar covers its middle. It's still in the list.

### What I tried

All of it was on the built page in Chromium, mostly with real mouse, key and touch events. Nothing else went wrong.

- **What the first model left out.** Twenty-four random winding lines, from GeoJSON and GPX, with nine marks, a reload and a correction each, beside a separate model in Python. I compared 216 pasted places, the questions and their places as shown and copied, and the answers that a correction begins with. Its preview, Copy all stretches and the advice on splitting matched the list. The download kept her points to the last digit, and "Start" never touched the line.
- **Picking.** Drags backward, off each end, in a lane and stopped by Escape. The handles by mouse and keys, and into each other. Stray text before a drag, a paste or Cancel. Double clicks and double taps on the buttons that go on.
- **Undo.** Its keys from a button, a field, a dialog and nowhere. 130 steps back, three quick presses, and after a second tab opened or changed the other road.
- **Her browser.** German, French and Egyptian Arabic number settings, blocked storage, a refused clipboard, Back to an unmarked answer, and a kill just after Start over or Undo. Dark mode, and a window 320 wide.
- **The rest.** The coach's Show me to the end of each question. GPX with a DOCTYPE, or with points in a comment or an extension. KML, OSM, a Polygon, and coordinates in meters.

I didn't try another browser, a real phone or a screen reader either.
