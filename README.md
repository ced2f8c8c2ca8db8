# Which Frames Are Needed

A web page for visual effects coordinators. Wire up a shot's retimes, holds and dissolves, and it works backward from the delivery to exactly the source frames that must be ordered or rendered. It has no server, and keeps the shot in the browser.

    stet run --watch    # serves it at http://127.0.0.1:8080
    stet test           # needs Node 22.15 or later, and Chromium
    stet prove

It's written in Stet, whose pages are experimental. It has been tried only in Chromium.

## Using it

1. **Wire the shot.** Add boxes that shift, reverse, retime, freeze, blend, dissolve, cut or layer, and drag between their dots. New has three examples and a blank shot. Save and Open use a file.
2. **Give the Delivery its range, and each source its frames on hand.** Type a list such as `1001-1040, 1050-1060x2`, paste file names, or choose the files themselves. Only their names and sizes are read.
3. **Read the order,** and copy it or download it as CSV. The page also says which delivered frames are held up.
4. **Select a source frame** to see every delivered frame that it would spoil. Select a delivered frame to see what it's made from, or press Play. The picture is a stand-in, and not your footage.

## The rules that it keeps

- Needed frames are exact sets of whole numbers, and a gap is never filled in.
- A time between two frames takes both, and a time on a frame takes only that one. Speeds are exact fractions, so 1/3 isn't 33.33%.
- An input that contributes nothing to a frame is never asked for it.

Where the brief is silent, the page decides as follows. Check these against your compositor, since they change what's ordered.

- **Every box makes whole frames.** Two retimes in a row aren't merged, so 200% and then 50% can need frames that 100% wouldn't.
- **A dissolve** over 1036-1048 is all A at 1036, and all B at 1048.
- **A freeze** covers the frames in its range, and doesn't push the later ones back.
- **A reverse** goes on backward outside its range, so a blend after it gets its handles.
- **Over** always takes both inputs, since the page can't know what's transparent.
- **An input with no wire** is reported if a delivered frame needs it. The order then says that it's incomplete.
- **A picked frame is only supposed to be damaged.** It isn't ordered until it's marked as missing.
- **The limits** are 80 boxes, 50,000 needed frames for each, and frame numbers of eight digits. A shot that asks for more gets a reason and no list, and never a partial one. With 80 boxes of 50,000 frames, a change takes a few seconds.

## What's proved

`Effect.weight`, in rules/effects.stet, says how much of each input frame is in a box's picture. A source frame *shows* in a delivered frame if a chain of nonzero weights joins them. The proofs take that as what the boxes mean. They cover every shot that gets a list.

- Each box asks for just the frames that have some weight. A retime between two frames asks for both, and a dissolve asks nothing of a clip that has gone or hasn't come.
- Every source is listed. Its needed frames are exactly those that show in the delivered range, and its frames to order are exactly the needed ones that aren't on hand. So once the order has come, no source frame that shows is absent.
- Given some bad frames, the spoiled frames that are found are exactly the needed frames in which one of them shows. Turning the page's pick into those bad frames, and reading off the delivery's, is only tested.
- Joining, subtracting and intersecting sets of frames neither adds nor loses one.

That a shot has one delivery, and no loop or stray wire, is checked at every edit and whenever one is loaded.

## What's only tested

- That the boxes mean the right thing. Needs and damage are compared with a separate forward renderer on random graphs, and with answers worked out by hand.
- That a shot is refused a list only when it's past the limits.
- The counts of frames, the held-up frames, missing wires, and what one delivered frame is made from.
- Reading and writing frame lists, speeds and file names, and the copied and downloaded order.
- Editing, Undo, saving, and all that's drawn. Page tests read back the lists, strips, wires and ribbons. Pinching and Ctrl with the wheel aren't tested, and nor is how the stand-in picture looks.

## The code

In site/src, rules/ has plain functions and their claims, state/ has the page's vars, and views/ draws them. Start at rules/effects.stet, and go on to graph.stet, needs.stet and damage.stet.

The page uses Stet's look, data_table, undo, gestures, zoomable's buttons, uploads, icons, dialog, menus, toasts, tooltips and shortcuts. It leaves these:

- Zoomable itself, which is for a picture with edges. The board has none, so it uses gestures.
- panes, since the page scrolls and its panels grow with the number of sources.
- sortable, since boxes are placed freely and have no order.
- range_slider, since a strip's ranges must be exact to the frame among thousands, over a drawing.
- combobox, since a plain select is enough to choose among a shot's boxes.
