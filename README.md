# Which Frames Are Needed

A web page for visual effects coordinators. Wire up a shot's retimes, ramps, holds and dissolves, and it works backward from the delivery to exactly the source frames that must be ordered or rendered. It has no server, and keeps the shot in the browser.

    stet run --watch    # serves it at http://127.0.0.1:8080
    stet test           # needs Node 22.15 or later, and Chromium
    stet prove

It's written in Stet, whose pages are experimental. It has been tried only in Chromium.

## Using it

1. **Wire the shot.** Add boxes that shift, reverse, retime, ramp, freeze, blend, dissolve, cut or layer, and drag between their dots. New has four examples and a blank shot. Save and Open use a file.
2. **Give the Delivery its range, and each source its frames on hand.** Type a list such as `1001-1040, 1050-1060x2`, paste file names, one on each line, or choose the files themselves. Each of these replaces the list. Only the files' names and sizes are read, and an empty one doesn't count. If you know where a clip starts and ends, give it a Clip range too.
3. **Read the order,** and copy it or download it as CSV. The page also says which delivered frames are held up.
4. **Select a source frame** to see every delivered frame that it would spoil. Select a delivered frame to see what it's made from, or press Play. The picture is a stand-in, and not your footage.

## The rules that it keeps

- Needed frames are exact sets of whole numbers, and a gap is never filled in. Only a drawing may hide one, if it's too narrow to see.
- A time between two frames takes both, and a time on a frame takes only that one. Speeds are exact fractions, so 1/3 isn't 33.33%.
- An input that contributes nothing to a frame is never asked for it.
- A Ramp's frame takes just the input frames that are less than one frame from its exact time, however long the ramp runs.
- A frame outside a source's Clip range is never needed or ordered.
- A Clip range that takes in every frame that's asked for changes no answer.

A source's Clip range is the first and last frames that exist, such as `1001-1064`. It's typed and refused as Range to deliver is, except that it may be blank. It starts blank, which means that the clip has no ends.

- **Past its ends a clip repeats its end frame.** A source's needed frames and its order go by the frames that are used. So do held-up frames, damage, and what a delivered frame is made from.
- **The Order list has one warning** for each source that's asked for frames outside its Clip range. It names the source and those frames, and shortens a list of more than 200 pieces. The verdict, the copied order and the CSV don't mention it.
- **Clip range and Frames on hand never change each other.** Frames on hand that are outside the range stay in their list, and just aren't needed.
- **The limits go by the frames that a source is asked for,** so a Clip range doesn't bring a shot within them. A box that's added after a source also starts from those frames.

A Ramp has keys, such as `1001: 100%, 1024: 400%`, or two columns from a spreadsheet. They're parted by commas or line breaks, and blank ones are passed over. A key is a whole frame number, then a colon or spaces or a tab, then a value. The values are all speeds or all times.

- **A speed** is a percentage with two decimals at most, from -10000% to 10000%. It changes in a straight line from key to key, and outside the keys it's that of the nearest one. The first key's frame stays where it is. From any frame to the next, the input's time moves by the average of their speeds.
- **A time** says where the input is, with at most eight digits before the point and six after. It runs in a straight line from key to key, and outside the keys it carries on along the line through the nearest two.
- **Keys are refused** if there are none, if there's a lone time, or if speeds are mixed with times. So is a key that can't be read, is past those limits, isn't later than the one before, is more than 50,000 frames after the first, or comes after 2,000 others. The reason quotes the first such key.
- **A value is never rounded.** Its digits are counted as they're typed, so `100.000%` is refused, and so is a spreadsheet's `1.23E+07`.
- **The box** says how many keys it has, and of which sort. The field shows them in a form that reads back the same. A new Ramp goes from 100% to 200% over the frames that are needed from it.
- **A chosen Ramp's curve** is drawn over its keys and its needed frames, or just its keys if the shot has no list. Its time axis ends at the lowest and highest input frames that the curve takes.

Where the brief is silent, these rules hold.

- **Every box makes whole frames.** Two retimes in a row aren't merged, so 200% and then 50% can need frames that 100% wouldn't.
- **A dissolve's first and last frames each take one clip.** One over 1036-1048 is all A at 1036, and all B at 1048.
- **A freeze** covers the frames in its range, and doesn't push the later ones back.
- **A reverse** goes on backward outside its range, so a blend after it gets its handles.
- **Over** always takes both inputs, since the page can't know what's transparent.
- **An input with no wire** is reported if a delivered frame needs it. The order then says that it's incomplete.
- **Each source box is ordered by itself,** even if two have the same name. To have one line for a clip that's used twice, wire one box to both places.
- **Sources may share a name.** For as long as two or more have exactly the same one, the Order list has one warning for that name, whether or not they're short of frames. Other boxes don't count. The verdict, the copied order and the CSV don't mention it.
- **A picked frame is only supposed to be damaged.** It isn't ordered until it's marked as missing.
- **The click or tap that ends an entry also works its button,** even if the entry moves it. The entry comes first, so a button that it removes or disables does nothing.
- **A field keeps its text and its cursor while you're in another tab or window.** What's in it so far is entered, or refused, but isn't tidied until Enter is pressed or the field is left.
- **In Frames on hand and Keys, Enter starts a new line** once it has entered the text, so that the next number can't run on from the last. Text that's refused gets no new line, and nor do the other fields, which hold one value. There, what's typed next goes in at the cursor.
- **An entry that's refused changes nothing,** and a notice says so when its field is left. A paste of file names is refused if a line is seen to mention other frames too, as a list or a second name does. Lines for other files are passed over.
- **Pasted file names are refused if they may be another folder's, or empty.** That's when a line ends in a colon, as a heading of `ls -R` does, when a frame's name comes twice, or when a line has `0` or `0B` as a word by itself. Words are parted by white space, commas and semicolons. The reason quotes the first such line, up to 300 bytes of it. The rule goes only by the text. It misses a second folder with no heading and no name in common, and an empty file whose size is left out or written another way, such as `0.0K`. It also refuses `Take 0 wide.1001.exr`. List from files goes by the real sizes.
- **Files that are accepted replace a source's frames** with exactly those of the files that aren't empty, and anything still typed in Frames on hand is dropped. If every file with a frame's name is empty, it has none on hand, and one Undo takes that back. The notice counts the empty ones that have a frame's name. Files are refused if none has a frame's name, or if those that aren't empty are of two sequences.
- **A list of numbers that looks like a slip is refused,** and the reason quotes the place. There are just two such forms:
  - A comma between a digit and exactly three digits that start with 0, as in `1,001`. So `1,100` is still frames 1 and 100, since it can't be told from a list such as `99,100`.
  - A digit, one or more spaces, and a dash or an en dash with a digit just after it, as in `1001 -1040`. A tab or a line break isn't a space.
- **A dash or an en dash with a space after it is never a minus sign.** With spaces on both sides, however many, and between two numbers on one line, it makes a range, as in `1001  - 1040`. Anywhere else in a list of numbers it's refused, as a bullet is. A bullet with no space after it can't be told from a minus sign, so `-1001-1030` is read as frames -1001 to 1030.
- **The Order list shows every name, list and count whole,** at any width from 390 pixels up, on more lines if need be. Only a list of more than 200 pieces is shortened, and it ends in "…".
- **A whole list that the page writes reads back** as the same frames, within the limit on `x` pieces below.
- **On a phone, the graph starts large enough to read,** even if only part of it is then in view. It starts at the first box, and moves to a box that's added. Show all and Tidy fit the whole of it.
- **A wire only plugs into what can be seen.** Letting it go outside the graph, or on the zoom buttons, is like letting it go over an empty part. A new wire is dropped, and one that was pulled out of its socket is removed.
- **The keyboard doesn't place a box by hand.** Tidy lines them up.
- **The limits** are 80 boxes, 50,000 frames asked of each, and frame numbers of eight digits. A shot that asks for more gets a reason and no list, and never a partial one. A typed list's `x` pieces can't take it past 100,000 separate frames.

## Known limits

- Undo holds 200 steps, and an edit in another tab clears them. So it can't always bring back a shot that was replaced.
- Some pasted names of runs lose frames with no notice. `plate.1001..1048.exr` gives just 1048. So does `plate.1001-1010,1020-1040#.exr` above `plate.1048.exr`.
- A shot of many wide Blends can take well over a few seconds for each change.

## What's proved

The proofs cover the functions in site/src/rules, which work out the answers. They don't say that what you type reaches those functions, or that the page draws their answers rightly. That's only tested.

They take four definitions as given:

- **Weight** is how much of an input frame is in a box's picture (`Effect.weight`). For a Ramp, it goes by the exact time.
- A source frame **shows** in a delivered frame if it has some weight at each box on a path between them. A clip's end frame stands in for those past it (`clip_frame`).
- A source's frame **can be made** if the frame that it uses is on hand. Another box's can if each frame with some weight in it is wired in and can be made (`Graph.can_make`).
- A list such as `1-9, 20-30x2` **names** the frames that spelling.stet says it does.

**Every shot within the limits gets a list.** A shot is refused just when some box would be asked for more than 50,000 frames, or for a frame number of more than eight digits. The reason names such a box. Working out the list always ends, though how soon isn't proved. The list, the verdict and the damage are worked out without a panic, and that isn't proved of the rest of the page.

For any shot with a list, including one with Ramps or Clip ranges:

- **Needs.** Each box asks for just the frames that have some weight. A retime between two frames asks for both. Over, and a dissolve that's under way, ask for both clips. A dissolve asks nothing of a clip that has gone or hasn't come.
- **Ramps.** A Ramp's frame asks for just the input frames that are less than one frame from its exact time. That time follows the rules above for speeds and for times, both between the keys and outside them. A Ramp with one speed above zero asks for what a Retime does.
- **What to order.** Every source is listed once. Its needed frames are exactly those that show in the delivered range, and its frames to order are exactly the needed ones that aren't on hand. So once the order has come, no source frame that shows is absent.
- **Clip ranges.** No frame outside a source's Clip range is needed or ordered. The frames for its warning are exactly those that it's asked for outside the range. Adding a range that takes in all that's asked for doesn't change which frames are needed or held up, or what each is made from. That the shot then still has a list is only tested.
- **Damage.** For a range of damaged frames in one source, the spoiled frames are exactly the delivered ones in which one of them shows. The same goes for each box's needed frames.
- **Held-up frames** are exactly the needed ones that can't be made, at the delivery and at each box.
- **Missing wires.** An input with no wire is found just when a needed frame gives it some weight, along with exactly those frames. That its warning names the right box, input and frames is only tested.
- **The verdict** is "Every needed frame is on hand" if, and only if, every delivered frame can be made. Otherwise it gives the first missing wire, or else the number to order and the held-up frames.
- **Counts.** Each count of a set of frames is exact, and the total to order is the sum of the sources' counts.
- **Made from.** The source frames that are found for one delivered frame are exactly those that show in it.
- **Shared names.** Each name that two or more sources have is found once, with how many have it, and no other name is.
- **The copied order** has a heading, a line for each source that's short, a line starting "Incomplete" for each missing wire, and no other line. A source's line has its name, names exactly its frames to order, and counts them. The page's code copies nothing but such an order, which rests on Stet's experimental model of pages. That it's the latest one is only tested.
- **The CSV** has the headings, a row for each source, and an "Incomplete" row for each missing wire. A source's row has its name, names exactly its needed frames, those on hand and those to order, and counts the last. No cell can run as a formula, so a name such as `=A` gets a `'` in front. This rests on the claims of Stet's csv library.
- **A Ramp's curve** has a frame axis that takes in all of its keys and needed frames.

The answers above go by the frames on hand as the page has read them, and less is proved about reading and writing lists:

- **A typed list of numbers** that's accepted is read as exactly the frames that its pieces name. It's cut into pieces at commas and white space, except for the spaces on both sides of a dash that's between two numbers on one line. That this never makes a minus sign of a dash with a space after it is only tested.
- **A typed list is refused as a slip** just when it has one of the two forms above. Otherwise, one with no `x` is refused only for a piece that makes no sense or has more than eight digits.
- **Chosen or dropped files** that are accepted give exactly the frames of those that aren't empty. They're refused only if none has a frame's name, or if two that aren't empty are of different sequences. Which names are a frame's, and of which frame and sequence, is only tested. `ABC_010.mov` passes for frame 10.
- **Pasted file names** that are accepted give exactly the frames that their lines name. They're refused for a heading, a repeated name or a size of 0 just when a line has one, and the line that's picked for the reason is such a line. Cutting the text into lines and words, finding a line's frame, and the other refusals are only tested. Any text in Frames on hand with a dot in it is taken for file names.
- **A list that the page writes** names exactly its frames, or else ends in "…". Even the Order list shortens one of more than 200 pieces, but a source's lists in the copied order and the CSV are always whole. The list in Frames on hand is whole too, and never has the form of a slip. That it reads back is only tested.
- **Joining, subtracting and intersecting** sets of frames neither adds nor loses one.

## What's checked as it runs

That a shot has one delivery, at most 80 boxes, and no loop or stray wire is checked at every edit, and whenever one is loaded. So is that a Ramp's keys are in order and within their limits.

## What's only tested

- That the boxes mean the right thing. Needs and damage are compared with a separate forward renderer on random graphs, and with answers worked out by hand.
- That a click or a key picks the right frames, that each panel shows the right answer in the right words, and that the buttons send the order for the latest edit. Page tests read back the lists, strips, wires, ribbons, clipboard and download.
- That nothing in the Order list is cut off. The longest names and pieces are tried at a dozen widths.
- That a wire isn't plugged into a box that's out of view. Letting go outside the window has only been tried by hand.
- The rest of the order's heading and warnings, which frames a shortened list shows, and that evenly spaced frames are written with an `x`.
- Reading a Clip range, that it and Frames on hand leave each other alone, and that old shots open without one.
- Reading speeds, single ranges and file names, the count of empty files, the place that's quoted for a slip, and when a typed list with an `x` is too long.
- Reading a Ramp's keys, which one a refusal quotes, and that the field reads back the same. The curve's line and its time axis.
- Editing, Undo and saving, that what's typed in a field reaches the shot, and that a button takes the click or tap that ends an entry. The taps are Chromium's simulated ones.
- That a field is kept as it was typed across tabs, and that Enter starts a new line. The tests send a field the events of a switch, and a real one has only been tried by hand.

A pen, pinching and Ctrl with the wheel aren't tested, and nor is how the stand-in picture looks.

## The code

In site/src, rules/ has plain functions and their claims, state/ has the page's vars, and views/ draws them. Start at rules/effects.stet, and go on to graph.stet, needs.stet, damage.stet and report.stet. A Ramp's time is in ramp.stet, and what its keys mean is in ramp_meaning.stet. A clip's ends are in clip.stet. What's sent out is in order.stet and sheet.stet. Files named *_lemmas.stet hold only proofs.

The page uses Stet's look, data_table, undo, gestures, zoomable's buttons, uploads, icons, dialog, menus, toasts, tooltips and shortcuts. It leaves these:

- Zoomable itself, which is for a picture with edges. The board has none, so it uses gestures.
- panes, since the page scrolls and its panels grow with the number of sources.
- sortable, since boxes are placed freely and have no order.
- range_slider, since a strip's ranges must be exact to the frame among thousands, over a drawing.
- combobox, since a plain select is enough to choose among a shot's boxes.
