# Which Frames Are Needed

This web page tells a visual effects coordinator exactly which source frames to order or render. You wire up a shot's retimes, holds and dissolves, and it works backward from the range to be delivered. It also shows which delivered frames a damaged source frame would spoil. It has no server, reads no footage, and keeps the shot in your browser.

## The boxes

A shot is a graph of boxes, wired from its sources to one Delivery.

| Box | What it does |
|-|-|
| Source | It stands for a clip or a render, and lists the frames that are on hand. |
| Shift | It plays its input some frames earlier or later. |
| Reverse | It plays a range backward. It goes on backward outside that range, so a Blend after it gets its handles. |
| Retime | It plays its input at one speed, round a pivot frame that stays where it is. |
| Ramp | It changes speed as it goes, by keys of speed or of time. |
| Freeze | It holds one frame over a range. It covers the frames there, and doesn't push later ones back. |
| Blend | It mixes each frame with up to 50 before and 50 after, as motion blur does. |
| Dissolve | It fades from input A to input B. One over 1036-1048 is all A at 1036, and all B at 1048. |
| Cut | It switches from A to B at one frame. |
| Over | It lays B over A. It always takes both, since the page can't know what's transparent. |
| Delivery | It gives the range to be delivered. |

## Get an order

You need Stet, and Node 22.15 or later. Run this in the project's folder, and open http://127.0.0.1:8080. Stet's pages are experimental, and this one has been tried only in Chromium.

    stet run --watch

1. Choose **New** and then **Blank shot**. Its one source, Plate, has 1001-1048 on hand.
2. Above the graph, add a **Retime**. Set its Speed to `250%`, and press Enter.
3. Click the **Delivery** box. Set Range to deliver to `1001-1024`, and press Enter.

The verdict, at the top of the page, is now "7 frames to order", and says that this holds up 1020-1024. **Copy the order** gives you this, and **Download CSV** gives a spreadsheet.

    Frames to order for Untitled shot (1001-1024)
    Plate: 1049, 1051, 1053-1054, 1056, 1058-1059 (7 frames)

Delivered frame 1021 lands on Plate's 1051, and 1022 falls between 1053 and 1054, so nobody has to render 1052.

Now click frame 1011 in Plate's strip, to see that damage there would spoil just delivered frame 1005. Click a delivered frame to see what it's made from, or press Play. The picture is a stand-in for your footage.

For your own shot, add boxes and drag between their dots. Click each source to give it its Frames on hand. Save and Open use a file, and New also has four examples.

## The rules

### Needed frames

- Needed frames are exact sets of whole numbers, and a gap is never filled in. Only a drawing may hide one that's too narrow to see.
- A time between two frames takes both, and a time on a frame takes only that one. Speeds are exact fractions, so 1/3 isn't 33.33%.
- An input that contributes nothing to a frame is never asked for it.
- Every box makes whole frames. Retimes in a row aren't merged, so 200% and then 50% can need frames that 100% wouldn't.
- A delivered frame is *held up* if it can't be made yet.
- A frame that you pick as damaged isn't ordered until you mark it as missing.

### Clip ranges

A source's Clip range gives the first and last frames that exist, such as `1001-1064`. It's typed as Range to deliver is, but it starts blank, which means that the clip has no ends.

- A clip that's *asked* for a frame past an end repeats its end frame, so that is the one that's *needed*. The order, held-up frames, damage and "Made from" all go by the needed frames.
- A Clip range that takes in every frame that's asked for changes no answer.
- Clip range and Frames on hand never change each other. Frames on hand outside the range stay in their list.
- A box that's added after a source starts from the frames that the source is asked for.
- If a file gives a Clip range to any other kind of box, it's kept but ignored.

### Ramps

Keys are typed as `1001: 100%, 1024: 400%`, or pasted as two columns. Commas or line breaks part them, and blank ones are passed over. A key is a whole frame number, then a colon or spaces or a tab, and then a speed or a time.

- A speed is a percentage from -10000% to 10000%, with two decimals at most. It changes in a straight line from key to key, and outside the keys it's that of the nearest one. The first key's frame stays where it is. From any frame to the next, the input's time moves by the average of their speeds.
- A time says where the input is, with at most eight digits before the point and six after. It runs in a straight line from key to key, and outside the keys it follows the line through the nearest two.
- A frame takes just the input frames that are less than one frame from its exact time, however long the ramp runs.
- A value is never rounded. Its digits are counted as they're typed, so `100.000%` is refused, and so is `1.23E+07`.
- Keys are refused if there are none, if there's a lone time, or if speeds are mixed with times. So is a key that can't be read, is past its limits, isn't later than the one before, is more than 50,000 frames after the first, or comes after 2,000 others. The reason quotes the first such key.
- A new Ramp goes from 100% to 200% over the frames that are asked of it. Its box says how many keys it has and of which sort, and its field shows them in a form that reads back the same.
- A chosen Ramp's curve covers its keys and its needed frames, or just its keys if the shot has no list. Its time axis ends at the lowest and highest input frames that the curve takes.

### Lists of frames

Frames on hand takes a list such as `1001-1040, 1050-1060x2`, where `x2` means every second frame. It also takes pasted file names, or the files themselves. Each of these replaces the list.

- Two forms look like slips, so they're refused, and the reason quotes the place. One is a comma between a digit and exactly three digits that start with 0, as in `1,001`. So `1,100` is still frames 1 and 100. The other is a digit, one or more spaces, and a dash with a digit just after it, as in `1001 -1040`. Here and below, an en dash counts as a dash, and a tab or a line break isn't a space.
- A dash with a space after it is never a minus sign. With spaces on both sides, between two numbers on one line, it makes a range, as in `1001  - 1040`. Anywhere else it's refused, as a bullet is. A bullet with no space after it can't be told from a minus sign, so `-1001-1030` is frames -1001 to 1030.
- A whole list that the page writes reads back as the same frames, within the limit on `x` pieces below.

### File names and files

A frame's name has its number between a dot or an underscore and the extension, as in `plate.1001.exr`. So `ABC_010.mov` passes for frame 10.

- Other files are passed over. Names and files are refused if none is a frame's, or if those that aren't empty are of two sequences.
- Any text in Frames on hand with a dot in it is taken for names, one on each line. A line is refused if it's seen to mention other frames too, as a list or a second name does. A number that's a word of the name, as in `Take 2 wide.1001.exr`, is accepted only once there are two such names.
- A paste is refused if it may have another folder's files, or empty ones. That's when a line ends in a colon, when a frame's name comes twice, or when a line has `0` or `0B` as a word. White space, commas and semicolons part words. The reason quotes up to 300 bytes of the first such line.
- That check goes only by the text. It misses a second folder with no heading and no name in common, and an empty file whose size is left out or written as `0.0K`. It also refuses `Take 0 wide.1001.exr`.
- Of files that are chosen or dropped, only the names and sizes are read. The source gets exactly the frames of those that aren't empty, which may be none, and one Undo takes that back. The notice counts the empty ones that have a frame's name. Anything still typed in Frames on hand is dropped.

### The order

- Each source box is ordered by itself, even if two have the same name. To get one line for a clip that's used twice, wire one box to both places.
- An input with no wire is reported if a delivered frame needs it. The verdict names the first, and the copied order and the CSV call each one "Incomplete". The order can be copied only while there are frames to order.
- The Order list warns once of each name that two or more sources have exactly, whether or not they're short of frames. It also warns once of each source that's asked for frames outside its Clip range, and lists them. Neither warning is in the verdict, the copied order or the CSV.
- The Order list shows every name, list and count whole, at any width from 390 pixels up. Only a list of more than 200 pieces is shortened, and it ends in "…". A source's lists in the copied order and the CSV are always whole.

### Typing in a field

- Text is entered at Enter, or when its field is left. Text that's refused changes nothing, and a notice says so when its field is left. Escape puts back the field's value.
- In Frames on hand and Keys, Enter starts a new line once the text is accepted, so that the next number can't run on from the last. After a refusal, and in the other fields, typing carries on at the cursor.
- A field keeps its text and its cursor while you're in another tab or window. The text so far is entered or refused, but isn't tidied until you press Enter or leave the field.
- The click or tap that ends an entry also works its button, even if the entry moves it. The entry comes first, so a button that it removes or disables does nothing.

### The graph, and saving

- A wire only plugs into a box that's in view. If it's let go over an empty part, outside the graph or on the zoom buttons, a new wire is dropped, and one that was pulled out is removed.
- The keyboard doesn't place a box by hand, but Tidy lines them all up.
- On a phone the graph starts at the first box, large enough to read, and moves to a box that's added. Show all and Tidy fit the whole of it.
- New and Open ask before they replace work that isn't in a file. A shot counts as being in one as soon as Save is pressed.

### Limits

- A shot can have 80 boxes. Each can be asked for 50,000 frames, with numbers of up to eight digits. A shot that asks for more gets a reason, and never a partial list. A Clip range doesn't bring it within these limits.
- A typed list's `x` pieces can't take it past 100,000 separate frames.
- Undo holds 200 steps, and an edit in another tab clears them. So it can't always bring back a shot that was replaced.
- Some pasted names of runs lose frames with no notice. `plate.1001..1048.exr` gives just 1048. So does `plate.1001-1010,1020-1040#.exr` above `plate.1048.exr`.
- A shot of many wide Blends can take well over a few seconds for each change.

## What's proved

The proofs cover the functions in site/src/rules, which work out the answers. They take four definitions as given.

- An input frame's *weight* is how much of it is in a box's picture (`Effect.weight`).
- A source frame *shows* in a delivered frame if it has some weight at each box on a path between them. A clip's end frame stands in for those past it (`clip_frame`).
- A source's frame *can be made* if the needed frame is on hand. Another box's can if each frame with some weight in it is wired in and can be made (`Graph.can_make`).
- A written list *names* the frames that spelling.stet says it does.

A shot gets a list just when no box is asked for too many frames, or for too long a number. Otherwise the reason names such a box. Working out the list always ends, though how soon isn't proved. The list, the verdict and the damage are worked out without a panic, which isn't proved of the rest of the page.

These hold for any shot with a list.

- **Boxes.** Each asks for just the frames that have some weight. A Retime between two frames asks for both. Over, and a Dissolve that's under way, ask for both clips, and a Dissolve asks nothing of a clip that has gone or hasn't come.
- **Ramps.** A Ramp's time, and the frames that it takes, follow the rules above. One with a single speed above zero asks for what a Retime does. Its curve's frame axis takes in all its keys and needed frames.
- **The order.** Every source is listed once. Its needed frames are exactly those that show in the delivered range, and those to order are exactly the needed ones that aren't on hand. Each count of a set is exact, and the total is the sum of the sources' counts.
- **Clip ranges.** No frame outside one is needed or ordered, and its warning has exactly those that are asked for outside it. Adding a range that takes in all that's asked for doesn't change which frames are needed or held up, or what each is made from.
- **Damage and "Made from".** The spoiled frames are exactly the needed ones in which a damaged frame shows, at the delivery and at each box. The source frames that are found for one delivered frame are exactly those that show in it.
- **Held-up frames and missing wires.** The held-up frames of each box are exactly the needed ones that can't be made. An input with no wire is found just when a needed frame gives it some weight, along with exactly those frames.
- **The verdict.** It's "Every needed frame is on hand" just when every delivered frame can be made. Otherwise it gives the first missing wire, or else the number to order and the held-up frames.
- **Shared names.** Each name that two or more sources have is found once, with how many have it, and no other name is.
- **The copied order.** It has just a heading, a line for each source that's short, and an "Incomplete" line for each missing wire. A source's line has its name, names exactly its frames to order, and counts them. The page copies nothing but such an order, which rests on Stet's experimental model of pages.
- **The CSV.** It has just the headings, a row for each source, and an "Incomplete" row for each missing wire. A source's row has its name, names exactly its needed frames, those on hand and those to order, and counts the last. No cell can run as a formula, so `=A` gets a `'` in front. This rests on the claims of Stet's csv library.

Those answers go by the frames on hand as the page has read them, and less is proved about that.

- **A typed list** that's accepted is read as exactly the frames that its pieces name. It's cut into pieces at commas and white space, except round the dash of a range. It's refused as a slip just when it has one of the two forms. Otherwise, one with no `x` is refused only for a piece that makes no sense or has more than eight digits.
- **Files** that are accepted give exactly the frames of those that aren't empty. They're refused only if none has a frame's name, or if two that aren't empty are of different sequences.
- **Pasted names** that are accepted give exactly the frames that are read from their lines. They're refused for a heading, a repeated name or a size of 0 just when a line has one, and the reason is given such a line.
- **A list that the page writes** names exactly its frames, or else ends in "…". The one in Frames on hand is whole, and never has the form of a slip.
- **Joining, subtracting and intersecting** sets of frames neither adds nor loses one.

Two things are checked as the page runs, at every edit and load. A shot has one delivery, at most 80 boxes, and no loop or stray wire. A Ramp's keys are in order and within their limits.

## What's only tested

- **The meaning of each box** is compared with a separate forward renderer on random graphs, and with answers worked out by hand. Such graphs also test that a shot still has a list after it gets a wide Clip range.
- **Reading text** is tested for speeds, single ranges, Clip ranges and keys. So is finding a paste's lines and words, and a name's frame and sequence. So are the other refusals of a paste, the count of empty files, what a reason quotes, the limit on `x`, and that a dash with a space after it is never a minus sign.
- **Writing text** is tested for lists and keys reading back, the use of `x`, which frames a shortened list shows, and the words of headings and warnings, including the box, input and frames of a missing wire.
- **The page itself** is tested by working it and reading it back. That covers typing, picking, wiring, Undo, saving, opening old shots, a Ramp's line and time axis, and that each panel and button gives the answer for the latest edit. The Order list is tried at a dozen widths.

The tests' taps and switches of tab are simulated. A real switch, and letting go of a wire outside the window, have only been tried by hand. A pen, pinching, Ctrl with the wheel and the look of the stand-in picture aren't tested.

## The code

In site/src, rules/ has plain functions and their claims, state/ has the page's vars, and views/ draws them. Start at rules/effects.stet, and go on to clip.stet, graph.stet, needs.stet, damage.stet and report.stet. AGENTS.md says what to watch for. Check a change with these commands, of which the second needs Chromium.

    stet prove --thorough
    stet test --thorough --scripts

The page uses Stet's look, data_table, undo, gestures, zoomable's buttons, uploads, icons, dialog, menus, toasts, tooltips and shortcuts. It leaves five other parts.

- Zoomable itself is for a picture with edges, and the board has none.
- Panes don't suit a page that scrolls, and whose panels grow with the number of sources.
- Sortable needs an order, and boxes are placed freely.
- A range_slider can't be exact to the frame among thousands, over a drawing.
- A combobox is more than it takes to choose among a shot's boxes.
