# How to Label This Road

This page is a guide for new crisis mappers. A road that you've traced may turn into a track, cross a stream and vanish under trees, and each of those parts needs its own labels, which a map editor calls tags. The page asks what you see along the road, splits it wherever that changes, and gives you each stretch's labels to copy. It also writes questions for someone who knows the ground.

It's written in Stet and runs in your browser, where it also saves your work.

## Start it and label a road

You need Stet, and Node 22.15 or later. Run this in the project's folder, and open http://127.0.0.1:8080.

    stet run --watch

The page opens on a practice road, which has a picture to read and can check your answers. This example labels a road of your own instead.

1. Press **My road**. Type `Mill Lane` as the Name, `1200` as the length, `the school` as the landmark at the start and `the mill` as the one at the end. Press **Start labeling**.
2. The page asks four questions. For each row below, pick the answer, type its two distances and press **Mark it**. Press **Go on** when you've finished a question.

   | Question | Answer | Starts at | Stops at |
   |-|-|-|-|
   | 1. Kind | Road | 0 | 500 |
   | 1. Kind | Track | 500 | 1200 |
   | 2. Hidden | Trees | 900 | 1200 |
   | 3. Surface | Unpaved | 0 | 1200 |
   | 4. Water | Ford | 640 | 660 |

3. You're now at **Your labels**. Press **Copy all stretches**, and you get this text.

```
Labels for Mill Lane. Distances are from the school, going toward the mill.

Stretch 1: 0–500 m
highway=unclassified
surface=unpaved

Stretch 2: 500–640 m
highway=track
surface=unpaved

Stretch 3: 640–660 m
highway=track
surface=unpaved
ford=yes

Stretch 4: 660–900 m
highway=track
surface=unpaved

Stretch 5: 900–1,200 m
highway=track
fixme=not visible, line is a guess
```

The last stretch has no surface, because you couldn't see it. **Copy the questions** gives you two to send to someone local, about the ford and the hidden part.

You can drag along the road in place of typing distances. To change an answer, press it on the strip, press **Correct** on a stretch, or undo. If you have your traced line as GeoJSON or GPX, press **Open my line** under **My road**. The page then measures and draws it, and **Download my line** gives it back split and labeled.

## What is proved, and what is only tested

From here on, "she" is the mapper. `stet prove` proves these for every road and every set of answers.

- **The stretches cover the road exactly.** They run from 0 to its length, none is empty, and every meter is in exactly one.
- **Neighbors with identical labels are joined,** whatever the labels' order, and counting those from her line.
- **A stretch that she couldn't see never gets a surface.** If even one meter of it is marked hidden, it has no `surface`, `bridge` or `ford`, even from her line. Changing a kind, a surface or a crossing never changes what's hidden.
- **Every meter gets the guide's labels for her answers.** The guide gives the `highway` for her kind. Where the road is visible, it gives just the surface, bridge or ford that she marked, and a `layer` just with a bridge. It gives a `fixme` just to hidden parts and guessed crossings. How the labels are spelled is only tested.
- **A crossing that she marked has a `bridge` just if she saw a bridge,** and likewise a `ford`, whatever her line had.
- **The guide's `fixme` doesn't outlast what she saw.** A surface that she could see rules out the two that begin "not visible", and a Bridge, Ford or Culvert that she could see rules out all three.
- **A stretch counts as a guess** just if any of it is hidden, is of unknown kind or has a guessed crossing.
- **Correcting one stretch leaves her other answers intact.** Marking, moving, removing and correcting change only the questions that she changed, and only on those meters. A mark that's removed or moved away leaves a blank. A new length or line keeps every answer that's still on the road at its distance, and the road gets that line and its labels and keeps its names.
- **What she's given to change is what she said.** The marks match all her answers, a correction begins with the stretch's answer unless that varies, and a part that's offered has no answer to that question yet. That a part is offered at all is only tested.
- **Whatever her answers leave in doubt is asked about.** Each unknown kind or surface, hidden part and crossing has a question that covers only meters that it applies to, in the road's order. Their wording and places, and that each is asked once, are only tested.
- **A drag or a handle always picks at least 1 m of the road.** That it's where she dragged is only tested.
- **Moving to the next step saves nothing, and nor does Clear.** A hidden part, a crossing, an opened mark or an answer with a distance never counts as nothing to mark. That the buttons do nothing more is only tested.
- **The downloaded pieces, laid end to end, are her line.** They have all her points, unmoved and in order, and a point is added only where two pieces meet. Each stretch has one piece, with its labels and at least two points. That a split is on her line and at the right distance is only tested.
- **Her line's labels are kept.** One is kept just if every feature has it with the same value and it's fit to be a label. A stretch has the guide's labels and hers for the other keys, less just those that the table below leaves off. So it can have a surface that she didn't mark, or a bridge or ford where she marked no crossing. What's fit to be a label, and the labels' order and reasons, are only tested.
- **Each property that was read from her file is on every piece, unchanged, or its key is named.** Only keys that her line had are named. That none is named needlessly is only tested.

Four more are proved for every control. They rest on Stet's experimental model of a page, as does the proof about the next step and Clear.

- **Start over** happens only after a yes in a dialog. That no other control clears a road is only tested.
- A line is opened only if its file was read and not refused. That a refused file changes nothing else is only tested.
- A download's name is never over 238 bytes, and so fits on a disk. That it's the start of her Name is only tested.
- Only desk.stet, which keeps her undo and watches for other tabs, writes to the browser's storage.

Two rules are checked each time as the page runs.

- A saved road is used only if it's from 1 m to 100 km long and its parts cover it exactly. Any line has to be one that could be opened, and as long as the road, and any labels have to be fit and come with a line. Otherwise she's warned, and her next change sets the damaged save aside.
- A change, an undo or a redo is saved only if the saved road is still the one that's shown. A tab that had missed another's change catches up, changes nothing and tells her.

All the rest is only tested. Above all, that's whether the page passes on what she picked, and whether it draws, lists, copies, saves and downloads just what was worked out. It also includes reading, joining and measuring her line, reading its properties, pasted places, the advice on splitting, the coach, undo, the warnings, scrolling and the layout.

`stet test --scripts` runs the tests, which need Chromium and Python. Among them, site/src/model.tests plays whole sessions beside a plain list of meters, and the scripts in test/ try what needs a real browser, such as a crash and the largest line.

## The detailed rules

### Labels

The labels come from the project's sample guide, which the page shows under **Labeling guide**. It's in OpenStreetMap's style.

- A part counts as visible unless she marks it as hidden. One with no kind is `highway=road`.
- A hidden stretch has its kind and a `fixme`, and any crossing there is a guess. A surface that she gave it is remembered, and is used if she later says that it's in plain view.
- A visible culvert raises a question and adds no label, so it splits the road only if it takes off one of her line's.

### Answering

- Distances are whole meters, and a road is at most 100 km. A new length moves the far end and doesn't rescale her answers. She's warned if that drops any.
- A new answer replaces earlier answers to the same question where they overlap.
- An answer counts only once it's marked. **Mark it** always needs distances, and a double click on it is one press. If a tab or a change to the road drops an answer that she has filled in, she's told that it wasn't marked.
- **In plain view** or **No water**, with both distances blank and no mark opened, leaves nothing to mark, so she can go on, use a tab or reload with no warning. Any text in a distance, even if it isn't a number, makes it an answer like the others.
- **Clear** shows while a new answer is partly filled in. It unpicks the answer and puts back the distances that were offered, with no warning. An opened mark has **Cancel** instead.
- A drag lands on round numbers, or on an earlier edge that's close. If both its ends would land on one distance, it gives the nearest whole meters instead. A click picks nothing, and a handle stops a meter short of the other.
- Scrolling never changes the part that she picked. A finger moves a handle by sliding sideways, or by a tap on its track while the page is still. A touch that's interrupted is taken back.
- The practice coach checks each question by itself, and accepts an edge that's up to 20 m out.

### Saving and showing

- Both roads are saved in her browser, which asks before she leaves with anything unsaved. Undo lasts until she reloads, or until another tab changes that road.
- A mark or a stretch that's too thin to press is widened about its middle to at least 12 pixels. It takes the room from blank road or a wider neighbor, and never moves off its own place.
- In a window that's at least 768 pixels wide, messages show in place of the whole title, and Stet's own notices go to the right of it. In a narrower one they're at the foot.

### Her line

- The page reads GeoJSON's LineStrings and MultiLineStrings, bare or in features, and GPX's track segments and routes, in the file's order. The contents decide the format. Lines that each begin exactly where the one before ends are one line, with the shared point once. All else is ignored, including a line with no points.
- A file is refused if it's unreadable, or has no line, separate lines, an impossible coordinate, over 10,000 points once it's joined, a step of over 180° of longitude, or a length that isn't 1 m to 100 km. She's told which.
- The line's length becomes the road's, and can't be typed over. It's great-circle, on a sphere of radius 6,371,000 m, to the nearest meter.
- If she still has a mark after opening a line, she's warned to check her answers against it, unless the line that was open had the same points in the same order.
- The line and its labels are saved with the road, and **Start over** clears them. Opening a line replaces any that's open, and is one step to undo. So is **Remove my line**, which keeps her answers and length.
- Its shape is drawn with north up, beside the strip or under it in a narrow window. The word "Start" is clear of the line where there's room.
- She can paste "latitude, longitude" for a distance. That gives the nearest spot on the line, to the nearest meter and the earliest on a tie, and is refused if it's over 50 m away. A number such as "1,200" is a distance, and a place that's typed isn't read.
- Each question for someone local gives the place of its middle, to five decimals.
- The download has one LineString for each stretch. A split uses the first of her points whose distance rounds to that meter, or else adds a point in proportion by latitude and longitude, to seven decimals. The last piece runs to her last point. She's told that the file replaces her traced line, and mustn't be uploaded beside it.
- The file's name is the road's, followed by ", labeled.geojson". A Name of over 221 bytes in UTF-8 is cut there between characters.

### The labels that her line already has

- Her labels are the GeoJSON properties that all her line's features have with the same value. A feature with no line, or an empty one, doesn't count, and a GPX file has none. Nor has a line that was saved before labels were kept. They don't fill in her answers or the road's name.
- A value has to be text, or a number, which is kept as it's written. A key can't have "=" in it. Neither can be empty, have any of Unicode's line breaks, be over 255 code points or be garbled because it isn't UTF-8. If a feature gives a key twice, the last value counts, and the key is named if the two differ.
- They follow the guide's labels on each stretch, in the file's order: in the list, a correction's preview, the copied text and the download. Where the guide gives the same key, its value stands. A label is listed as the guide's only if the guide gives it to the whole stretch.
- Beside the download, the page names the key of each property, kept or not, that any piece lacks or has with another value. An empty key is shown as “”.

Her answers leave a label off in just these places. A crossing is a part that she marked Bridge, Ford, Culvert or Guess.

| Her label | Where it's left off |
|-|-|
| `surface` | It's left off a hidden part. |
| `bridge` or `ford` | It's left off a hidden part or a crossing. |
| `layer` | It's left off a hidden part or a crossing, if a `bridge` with any value is kept from her line. |
| `fixme` that's exactly one of the guide's three, as from an earlier download | It's left off a visible Bridge, Ford or Culvert. The two that begin "not visible" are also left off a visible part that's marked Paved or Unpaved. |

## Limits

- No mapping project has reviewed the guide, and it has no labels for major roads. It always replaces her line's `highway`, so `primary` can't be kept, and a part whose kind she hasn't marked becomes `highway=road`.
- The download leaves out all that wasn't read, with no warning. That includes heights, a feature's `id`, a Point such as a ford, and any part of her line that's in a GeometryCollection.
- An export's own fields, such as `@id`, become labels like any other.
- Only exact keys are left off, so a hidden stretch keeps her `SURFACE` or `smoothness`. **Can't tell** doesn't take off her line's `surface`.
- A download can't be opened here again if its splits take it past 10,000 points.
- The coach can approve of a surface under the trees, even on all of the hidden part if she hasn't marked it as hidden.
- A click outside a correction cancels it, with no warning.
- Two saves from two tabs within a few milliseconds may lose one, with no warning.
- A long warning can cover buttons until it's closed. On a phone, a very long file name can push its × out of the window.
- A thin mark or stretch may stay thin if it's at an end of the road, or between two other thin ones.
- The page isn't made for forced colors or right-to-left landmarks. Stet's pages are experimental, and this one has been tried only in Chromium, and not on a real phone or with a screen reader.
- `stet release` writes the page to site/dist, which has to be served at the top of a site. It doesn't work in a subfolder, or opened as a file.

## The code

- site/src/rules has the rules and most of the claims, with no vars or views. Start with runs.stet, and then read survey.stet, guide.stet and stretches.stet. road.stet is what's saved, and texts.stet is what she copies.
- For her line, read line.stet, pieces.stet and download.stet there. xml.stet reads GPX by hand, since this kit leaves out Stet's xml module. For its labels, read her_labels.stet, left_off.stet and labeling.stet.
- labeling_spec.stet, model.tests and `split_point` in pieces.tests look like copies of the code that they check. Keep them apart from it, or one slip would change both.
- site/src/desk.stet has the saved roads and undo, interview.stet has the answer that's being filled in, and losses.stet warns her of work that isn't kept. picking.stet has dragging and the handles, and rules/touch.stet says when a touch on them counts.
- site/src/picture draws a road from above, and her line's shape. The other files are the page's views and their wording. The tests' helpers are in steps.tests and rules/helpers.tests.

The page uses Stet's look, icons, tabs, dialog, toasts, tooltips, shortcuts, range_slider and undo, the file button from uploads, and the copy button from extra/viewer_parts. These parts might have fitted, but aren't used.

- extra/data_table isn't needed, since the stretches are a short list in the road's order, with nothing to sort, filter or page.
- extra/code_view has no place for the reason beside each label.
- extra/zoomable would clash with the drag that picks a span. For a short bridge on a long road, she can type the distances or paste its places. The drawing of her line is only for finding her bearings.
- router can ask before she leaves, but it also holds the page at its old scroll position after a reload, even when that's out of reach.
- extra/panes has dividers that work in pixels, and the strip's handles work in meters.
