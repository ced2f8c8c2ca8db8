# Reviews

Each review is as it was written. Since then, the first review's bug 1 and all four of the second's have been mended. README.md has the owner's answers about listings with sizes, and about Enter.

## 2027-01-09, at 6d71cc7

I drove the page through tests that aren't committed, in Chromium. On 400 random shots, it agreed with a separate model in exact fractions about the Order list, the Clip range warnings, held-up frames, damage, "Made from" and refusals for nine digits. The shots had every kind of box, Clip ranges, and frames near both limits. I also tried about 70 odd lists, speeds and keys, dropped files, missing wires, the copy and the CSV, a saved file that's cut short or opened twice, two tabs, Undo, the largest shots, a phone's screen and 600 random steps. Nothing panicked, and I found no fault in working out the needed frames.

### Bugs, worst first

**1. A bulleted list is read as negative frames, and the page says that missing frames are on hand.**

- Input: in the blank shot, paste these two lines into Plate's Frames on hand, and press Enter. Each starts with a space, as a list from an email or a YAML file does.

  ```
   - 1001-1030
   - 1034-1048
  ```

- Right answer: 1031-1033 to order, or else a refusal, which the same lines get without their first spaces. SPEC.md says that gaps are preserved, and these are frames that nobody rendered.
- It did: the field became `-1034-1048`, with no notice. The verdict was "Every needed frame is on hand", and Copy the order was disabled. It was the same after a reload.
- Likewise, `1001  - 1048`, with two spaces before the dash, is accepted as the two frames -1048 and 1001, and 47 frames are to order. `1001 - 1048` is read as a range, and README.md has `1001 -1048` refused to prevent just this reading.

**2. With two tabs open, a replaced shot is lost, though the page has promised that Undo can bring it back.**

- Input: in one tab, name the shot ABC_010, and don't save it. In a second tab, choose New, Blank shot and Replace. Go back to the first tab, which now has the blank shot too, and add a Shift.
- Right answer: Undo can still bring back ABC_010, or else the question warns that it may not. The question said "Undo can bring it back, but only until this page is closed or reloaded", and neither tab was closed or reloaded.
- It did: Undo became disabled in the second tab, and went back only to the blank shot in the first. ABC_010 was gone, with no notice in either.
- Likewise, in one tab, Undo no longer reaches the replaced shot after 200 more changes. Neither the question nor README.md gives that limit.

**3. Some pastes of file names lose frames without a word, so frames that are on hand get ordered again.**

- Input: in the blank shot, paste `plate.1001-1010,1020-1040#.exr` into Plate's Frames on hand, with `plate.1048.exr` on a second line.
- Right answer: a refusal, since README.md says that a paste "is refused if a line mentions other frames too, as a list or a second name does". Reading all 32 frames would do as well.
- It did: accepted it as just 1048, with "47 frames to order".
- It's the same with `plate.[1001-1010,1020-1040].exr` or `plate.{1001..1040}.exr` as the first line. Each of `plate.1001..1048.exr` and `plate.1001.exr-plate.1048.exr` alone also gives just 1048. A name that's pasted straight after the list in the field, as `1001-1048plate.1049.exr`, gives just 1049.

**4. A shot within the limits can take well over "a few seconds" for each change.** A real shot is unlikely to be like this one.

- Input: Plate, 74 Blends, a Retime of 400%, a Blend, a Retime of 10000%, a Blend, and a Delivery of 1001. Each Blend is 50 before and 50 after, and each Retime pivots on 1001. Then change the Shot name.
- Right answer: a few seconds, as README.md says for 80 boxes of 50,000 frames.
- It did: about 13 seconds for each change, in the test browser. A load took 25 seconds, and a load with three changes took 65.

### For the owner to decide

README.md names each of these gaps or rules. I tried them, and they could hurt someone.

- **Should any file with a number in its name count as a frame?** Drop three empty frames with `ABC_010.mov`, and frame 10 is on hand. Drop them with the `._plate.1.exr` and so on that macOS leaves on some drives, and the verdict is "Every needed frame is on hand", though no frame was rendered. The notice does count the three empty files.
- **Should a pasted listing with sizes be refused?** Three lines of `ls -l` that each have size 0 and the same time are accepted as three frames on hand. The same files would be left out if they were dropped.
- **Should more forms count as slips?** With no notice, `1,100, 1,101` is frames 1, 100 and 101, and `1 001-1 048` is frames 1 and 48. With a tab before its dash, `1001 -1048` is frames -1048 and 1001.
- **Should the Order list on the page say that it's incomplete?** Unwire both inputs of Rooftop chase's Dissolve, and it shows "None" to order from each source, with no warning. The verdict, at the top of the page, names just input A. The CSV names both.
- **Should a Clip range bring a shot within the limits?** Give Plate `1001-1048`, follow it with a Blend of 25 and 25 and a Retime of 10000%, and deliver 1001-2000. It gets no list, though at most 48 frames could be needed.

## 2027-01-09, a second review, at 183d539

The code is the same as for the review above, so its bugs are still open. I looked where it didn't, and drove the built site in a headless Chromium, outside Stet's test browser. I tried switching tabs in the middle of an entry, Back, full storage, a blocked download, keys behind a dialog, a pen, pinching, Ctrl with the wheel, 5,000 dropped files, 8,000 pasted names, and sorting and playing a shot of 40 sources. I looked at long names and timecode frame numbers in windows from 390 to 1920 pixels wide. Through 1,200 random steps of adding, wiring, dragging, removing, Undo and Redo, the wires and Input fields matched the stored shot, and Undo retraced each step. Nothing panicked. I didn't check the working out of needed frames again.

### Bugs, worst first

**1. Looking at another tab in the middle of a list runs two numbers together, and the page says that missing frames are on hand.**

- Input: in the blank shot, paste a spreadsheet's column of the frames 1001 to 1030 over Plate's Frames on hand. It has a line break after each. Switch to another tab, as if to copy the next column, and come back. Paste 1034 to 1048 in the same way, and press Enter.
- Right answer: 1031-1033 to order, which is what the same two pastes give without the switch. SPEC.md says that gaps are preserved.
- It did: on coming back, the field was `1001-1030`, without its last line break, and still had the cursor. After the second paste and Enter it was `1001-10301034`, with no notice. The verdict was "Every needed frame is on hand", and Copy the order was disabled. It was the same after a reload.
- Typing does it too: `1001-1030, `, a switch, and `1034, 1036-1048` also give `1001-10301034`. In a Ramp's Keys, `1001: 1001, 1024: 1040.`, a switch, and `5` give a time of 10405, and not 1040.5.

**2. A pasted listing of two folders is read as one sequence, so one's frames hide the other's gaps.**

- Input: a folder has plate.1001.exr to plate.1048.exr, except for 1031-1033. Its subfolder proxy has all 48, under the same names. In the blank shot, paste the output of `ls -R` into Plate's Frames on hand. It has the headings `.:` and `./proxy:`, and a name on each other line.
- Right answer: a refusal. The same files, listed with their paths, get "Those are two sequences, plate.#.exr and proxy/plate.#.exr. Give just one." Plate's own folder lacks 1031-1033.
- It did: accepted it as `1001-1048`, with no notice, though 45 of the names came twice. The verdict was "Every needed frame is on hand".

**3. The Order list cuts off names and frames, with no sign that it has.** The copied order and the CSV don't depend on the window.

- Input: in Rooftop chase, name the sources `ABC_010_0040_plate_acescg_bg01` and `ABC_010_0040_plate_acescg_bg02`, in a window 1920 pixels wide.
- Right answer: each row says which source it's for.
- It did: both rows showed `ABC_010_0040_plate_acescg_` and part of a letter, with no "…" and no tooltip. Their boxes and strips are shortened to the same words too, so the rows can't be told apart by name. A phone held upright shows the whole names.
- Input: in a window of 852 by 393, as on a phone on its side, deliver `20736001-20736048` in the blank shot, and add a Retime.
- Right answer: `20736001-20736095x2` to order. README.md says that a gap is never filled in, and that a list names exactly its frames or else ends in "…".
- It did: showed `20736001-20736095` under Needed and To order, which is 95 frames, beside a count of 48. At 820 pixels, as on a tablet, `20736031-20736133` showed as `20736031-2073613`. Ranges of seven digits are cut at 800 pixels.

**4. A wire that's let go outside the graph is plugged into a box that can't be seen.**

- Input: in Rooftop chase, in a window of 1280 by 800, press Zoom in twice, so that Delivery is out of view. Drag a wire from Speed up's right dot, off the graph, and let go over the settings panel, just below its Input field.
- Right answer: nothing changes, as when a new wire is let go over an empty part of the graph. There's no box under the pointer.
- It did: replaced Delivery's wire with one from Speed up, with no notice. The verdict went from 13 to "61 frames to order", and Alley plate had none to order. Undo was enabled.

### For the owner to decide

- **Should Enter in Frames on hand start a new line?** Its hint says "a file name on each line", but Enter enters the list and leaves the cursor at its end. So `1001-1030`, Enter, `1034`, Enter gives `1001-10301034`, and the verdict of bug 1. Shift with Enter does start a line, and the hint doesn't say so.
- **Should Mark as missing work just after Damaged is refused?** In Rooftop chase, type `2040, 2045` in Damaged, and click it. The notice says that Damaged wasn't changed, but not that the earlier pick, 2031, has been struck off. The order then has 2031, and neither of the frames that were typed.
- **Should a shot count as saved as soon as Save is pressed?** With the browser refusing the download, Save and then New replaced the shot without asking, though there was no file.
