# How to Label This Road

A guide for new crisis mappers. It asks what changes along a road that you've traced, splits the road at those points, and gives you each stretch's labels to copy, with questions for someone who knows the ground.

It's a web page with no server, written in Stet. Stet's pages are experimental, and this one has been tried only in Chromium.

    stet run --watch    # serves the page, and needs Node 22.15 or later
    stet release        # writes it to site/dist

## Using it

1. Begin on the **practice road**, which has a picture to read and can check your answers. Or choose **My road**, give its length and landmarks, and the strip sketches it as you answer. If you have your traced line as GeoJSON or GPX, press **Open my line**, and the page measures and draws it.
2. Answer four questions: its kind, where it's hidden, its surface, and where it crosses water. Pick what you see, say where it starts and stops by dragging or typing, or with a line open by pasting a place, and press **Mark it**. If nothing is hidden, or there's no water, just go on.
3. In **Your labels**, copy each stretch's labels and the questions. With a line open, **Download my line** gives it back split and labeled, and keeps the labels that it already had.

To take back an answer that isn't marked yet, press **Clear**. To change one that is, press it on the strip, press **Correct** on a stretch, or undo. Both roads are saved in your browser, which asks before you leave with anything unsaved. Undo lasts until you reload, or until another tab changes that road.

## The labeling guide

The page's own labeling guide is the project's sample guide. It's in OpenStreetMap's style, and no mapping project has reviewed it. It's in site/src/rules/guide.stet, and the page shows it under **Labeling guide**. It has no labels for major roads.

## Rules that the brief doesn't give

- A bridge or a ford is labeled only where she could see it. Any hidden crossing is a guess, and gets a `fixme`.
- A hidden stretch keeps the kind that she gave it, with a `fixme`. A surface that she gave it is remembered but not used, unless she later says that it's in plain view.
- A part that she hasn't marked as hidden counts as visible, and she needn't confirm that it's in plain view. One with no kind is `highway=road`.
- A visible culvert adds no label to the road, and so doesn't split it unless it takes off one of her line's. It does raise a question.
- Distances are whole meters, and a road is at most 100 km. A new length moves the far end and doesn't rescale her answers.
- A new answer replaces earlier answers to the same question where they overlap.
- An answer counts only once it's marked. Going on by a tab drops one that she has filled in, and she's told that it wasn't marked.
- **In plain view** or **No water**, with both distances blank and no mark opened, leaves nothing to mark. She can go on, use a tab or reload with no warning, and her earlier marks stay. Any text in either distance, even if it isn't a number, makes it an answer like the others. **Mark it** always needs distances.
- **Clear** shows while a new answer is partly filled in. It unpicks the answer and puts back the distances that were offered, with no warning. An opened mark has **Cancel** instead.
- A drag lands on round numbers, or on an earlier edge that's close. If both its ends would land on the same distance, it gives the nearest whole meters instead, and at least 1 m. A handle stops a meter short of the other one. A click picks nothing.
- Scrolling never changes the part that she picked, wherever her finger begins. A finger moves a handle by sliding sideways, or by a tap on its track while the page is still. A touch that's interrupted is taken back.
- A mark or a stretch that's too thin to press is widened on the strip to at least 12 pixels, about its middle. It takes the room from blank road, or from a neighbor that has more than it needs. It never moves off its own place, so one that's between two other thin ones may stay thin.
- A double click on **Mark it** counts as one press.
- In a window that's at least 768 pixels wide, warnings and other messages show in place of the title, away from the question. All of the title is hidden until they've gone. Stet's own notices, such as for a save that fails, go to the right of it. In a narrower one they're at the foot.
- The practice coach accepts an edge that's up to 20 m out, even if this puts a surface on ground under the trees. It checks each question by itself.
- Two saves from two tabs within a few milliseconds may lose one, with no warning, since a browser has no lock on its storage.

### With her line open

- **What's read.** GeoJSON's LineStrings and MultiLineStrings, bare or in features, and GPX's track segments and routes, in the file's order. Lines that each begin exactly where the one before ends are one line, with the shared point once. Their features' properties are her labels, as below. All else is ignored, including heights, a line with no points and a GeometryCollection. The file's contents decide its format, and not its name.
- **What's refused.** A file that's unreadable, or has no line, separate lines, an impossible coordinate, over 10,000 points once it's joined, a step across the 180th meridian, or a length that isn't 1 m to 100 km. She's told which, and nothing changes. A step crosses that meridian if its longitudes are over 180° apart.
- **Its length** is great-circle, on a sphere of radius 6,371,000 m, to the nearest meter. It's the road's length, and can't be typed over. Her answers are treated as with any new length.
- **Her answers stay at their distances.** If she still has a mark after opening a line, she's warned to check her answers against it, unless the line that was open had the same points in the same order. That's besides any warning that some were dropped.
- **It's saved with the road.** Opening a line, which replaces any that's open, is one step to undo. So is **Remove my line**, which keeps her answers and length. **Start over** clears it.
- **Its shape** is drawn beside the strip, or under it in a narrow window, with north up. The word "Start" goes beside its start, and clear of the line where there's room.
- **A pasted place** is "latitude, longitude". It gives the distance of the nearest spot on the line, to the nearest meter, and the earliest on a tie. One that's over 50 m from the line is refused. A number such as "1,200" is still a distance, and a place that's typed isn't read.
- **The download** has one LineString for each stretch, with just that stretch's labels. A split uses the first of her points whose distance rounds to that meter. Failing that, it adds a point in proportion by latitude and longitude, to seven decimals. The last piece always runs to her last point. She's told that the file replaces her traced line, and mustn't be uploaded beside it. The file is named after the road, and its name ends ", labeled.geojson". For that alone, a Name of over 221 bytes in UTF-8 is shortened, between characters, which leaves room for the number that a browser adds to a second download. If its splits take it past 10,000 points, it can't be opened here again.
- **Each question** for someone local gives the place of its middle, to five decimals.

### The labels that her line already has

- **What's kept.** A GeoJSON feature's properties. Text is unchanged, and a number becomes text, as it's written. A GPX file has none. Where several features make up her line, only the labels that they all have with the same value are kept. A feature with no line, or an empty one, doesn't count. If a feature gives a key twice, the last value is kept, and the key is named if the two differ.
- **What's left off.** Any other value, a key with "=" in it, and a key or value that's empty, has a line break or is over 255 characters. Characters are Unicode code points, and any of Unicode's line breaks counts. Text that's garbled because it isn't UTF-8 is left off too.
- **They go on each stretch,** after the guide's and in the file's order: in the list, a correction's preview, the copied text and the download. Where the guide gives a stretch the same key, the guide's value stands.
- **A hidden stretch doesn't get her `surface`, `bridge` or `ford`,** since it never gets those labels.
- **Nor does a crossing get her `bridge` or `ford`,** whether she marked it Bridge, Ford, Culvert or Guess. It has just the one that the guide gives, if any.
- **Her `layer` goes with her `bridge`.** If a `bridge` is kept from her line, with any value, her `layer` is left off crossings and hidden parts too. Otherwise it stays.
- **The guide's own `fixme` comes off once she can see the road,** as when she opens her earlier download with clearer imagery. Where the road isn't hidden, Bridge, Ford or Culvert leaves off her `fixme` if it's exactly one of the guide's three, and Paved or Unpaved does if it's one of the two that begin "not visible". Any other stays. No water and In plain view take nothing off.
- **Neighbors that her labels make identical are joined.** If her line had `surface=paved`, marking part of it Paved doesn't split it. A label is listed as the guide's only if the guide gives it to the whole stretch, and a stretch is a guess if any of it is.
- **Beside the download,** the page names the key of each label that her line had, kept or not, that any piece lacks or has with another value. If there's none, it says nothing. An empty key is shown as “”.
- **They're saved with the line,** and come and go with it. They don't fill in her answers or the road's name. A line that was saved before they were kept has none.

## Limits

- **Can't tell** doesn't take off her line's `surface`.
- A click outside a correction cancels it.
- A long warning can cover buttons until it's closed.
- A thin stretch at an end of the road may stay thin.
- The page isn't made for forced colors or right-to-left landmarks.
- It has to be served at the top of a site.

## Its rules

`stet prove` proves the middle column below, for every road and every set of answers. Most of the claims are in site/src/rules.

The proofs are about what's worked out from her marked answers and her line. For every rule, two things are only tested: that the page passes on what she picked, and that it draws, lists, copies, saves and downloads just what was worked out.

| Rule | Proved | Also only tested |
|-|-|-|
| The stretches cover the road exactly. | They run from 0 to its length, none is empty, and every meter is in exactly one. | |
| Neighbors with identical labels are joined. | No two neighbors have the same labels, in any order, counting those from her line. Each stretch has the right labels for every one of its meters. | The advice on where to split her line. |
| A stretch she couldn't see never gets a surface label. | If even one meter of a stretch is marked hidden, it has no `surface`, `bridge` or `ford`, even if her line had one. That's just those three keys, so her `SURFACE` or `smoothness` would stay. Changing a kind, a surface or a crossing never changes what's hidden. | |
| The guide gives each stretch the right labels. | It gives the `highway` for her kind. Where the road is visible, it gives just the surface, bridge or ford that she marked. It gives a `layer` only with a bridge, and always then. It gives a `fixme` to each hidden part and guessed crossing, and to nothing else. Her line's labels are added afterward, so a visible stretch can have a surface that she didn't mark, and a bridge or ford where she marked no crossing. | How the labels are spelled. |
| A crossing is labeled only as she marked it. | Wherever she marked a crossing, the stretch has a `bridge` just if she marked Bridge and could see it, and likewise a `ford`, whatever her line had. | |
| The page's own warning doesn't outlast what she saw. | Where she marked a surface that she could see, a stretch has neither of the guide's "not visible" `fixme`s. Where she could see a Bridge, Ford or Culvert, it has none of the three. | |
| A guess isn't passed off as seen. | A stretch counts as a guess if any of it is hidden, is of unknown kind or has a guessed crossing, and not otherwise. | |
| Correcting one stretch leaves her other answers intact. | Marking, moving, removing and correcting change only the questions that she changed, and only on those meters. Where a mark is removed or moved away, its question is left blank. A new length keeps every answer that's still on the road. | |
| What she's given to change is what she said. | The marks match her answers, and leave none out. A correction begins with the stretch's answer, unless that varies along it. A part that's offered for marking has no answer to that question yet. | That a part is offered at all. |
| Whatever is in doubt is asked about. | Each unknown kind or surface, hidden part and water crossing has its question, in the road's order. No question covers a meter that it doesn't apply to. This goes by her answers, and ignores her line's labels. | Their wording, and that each is asked just once. |
| A drag always picks a part that can be marked. | A drag or a handle gives a part that's on the road, and at least 1 m long. | That it's where she dragged. |
| Going on with no distances, or pressing Clear, never changes a mark. | Moving to the next step saves nothing, and nor does clearing an answer. A hidden part, a crossing, an opened mark or an answer with a distance never counts as "nothing to mark". | That the buttons do nothing more, and that she's warned if any other answer is dropped. |
| The downloaded pieces, laid end to end, are her line. | They run from her first point to her last, and each begins where the one before ends. They have all her points, unmoved and in order. A point is added only where two pieces meet. | Reading her file, joining its lines and measuring them. That an added point is on her line, and that each split is at the right distance. |
| Each piece has at least two points, and its stretch's labels. | There's one piece for each stretch, in order, with that stretch's labels and two or more points. | |
| Her labels are kept. | A label is kept if every feature has it with the same value and it's fit to be a label, and not otherwise. A stretch has the guide's labels, and hers for the other keys, and no more. It goes without her `surface`, `bridge`, `ford`, `layer` and `fixme` just where the rules above say. | Reading the properties from her file, and which features count. What's fit to be a label: its length, line breaks and "=". The labels' order and reasons. |
| A label that her line had is on every piece, unchanged, or its key is named. | That's so for every property that was read from her file, even one that was left off. Only keys that her line had are named. | That none is missed in the reading, and that no key is named needlessly. |
| Opening a line is like any new length. | The road gets that line, its labels and its length. It keeps its names, and every answer that's still on it stays at its distance, even if the line is a different one. | The warnings that her answers were dropped or need checking, the undo, and removing the line. |

Four more rules are proved for every control, in site/src/app.stet. They rest on Stet's experimental model of a page, as does the proof that going on and clearing save nothing.

- **Start over** happens only after a yes in a dialog. That no other control clears a road is only tested.
- A line is opened only if its file was read and not refused. That a refused file changes nothing else is only tested.
- A download's name is never over 238 bytes, and so fits on a disk. That it's the start of her Name is only tested.
- Only desk.stet, which keeps her undo and watches for other tabs, writes to the browser's storage.

**Checked as the page runs:**

- A saved road is used only if it's from 1 m to 100 km long and its parts cover it exactly. If it has a line, that has to be one that could be opened, and as long as the road. If it has her labels, they have to be fit to be labels, and come with a line. Otherwise she's warned, and her next change sets the damaged save aside.
- A change, an undo or a redo is saved only if the saved road is still the one that's shown. If this tab had missed another's change, it catches up, changes nothing and tells her. That can't catch two saves within a few milliseconds.

All the rest is only tested: the practice coach, saving, undo, the warnings about work that isn't kept, which files are refused, pasted places, the places in the questions, that scrolling leaves her distances alone, how wide a mark is to press, where warnings and the word "Start" go, and what the page draws. site/src/model.tests plays whole sessions beside a plain list of meters, to check the page between the proofs. test/killed_browser.py kills Chromium, to check that her marks outlast a crash, test/largest_line.py times a line of 10,000 points and 1,000 labels, test/covered_title.py checks that a warning hides the title, test/gliding_page.py stops a scroll with a finger on the handles, and test/long_name.py looks on the disk for a download with a long name. They need Python. Run `stet test --scripts`.

## The code

- site/src/rules has the rules, with no vars or views. Start with runs.stet, then survey.stet, guide.stet and stretches.stet. For her line, read line.stet and then pieces.stet, and for its labels, her_labels.stet and then labeling.stet. tags.stet reads GPX's XML by hand, since this kit leaves out Stet's xml module.
- site/src/desk.stet has the saved roads and undo, and interview.stet has the answer that's being filled in. losses.stet warns her of work that isn't kept.
- site/src/picture draws a road from above, and her line's shape. The other files are the page's views and their wording.

It uses Stet's look, icons, tabs, dialog, toasts, tooltips, shortcuts, range_slider and undo, the file button from uploads, and the copy button from extra/viewer_parts. These parts might have fitted, and were left:

- **extra/data_table:** the stretches are a short list whose order is the road's, so there's nothing to sort, filter or page.
- **extra/code_view:** each label has its reason beside it, which a block of code has no place for.
- **extra/zoomable:** dragging the picture already picks a span. For a short bridge on a long road, type the distances or paste its places. The drawing of her line is only for finding her bearings, and always shows all of it.
- **router:** it can ask before she leaves, but it also holds the page at its old scroll position after a reload, even when that's out of reach.
- **extra/panes:** its dividers work in pixels, and the strip's handles work in meters.
