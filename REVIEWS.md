# Reviews

## 2027-01-09, at 6d71cc7

I drove the page through tests that aren't committed, in Chromium. On 400 random shots, it agreed with a separate model in exact fractions about the Order list, the Clip range warnings, held-up frames, damage, "Made from" and refusals for nine digits. The shots had every kind of box, Clip ranges, and frames near both limits. I also tried about 70 odd lists, speeds and keys, dropped files, missing wires, the copy and the CSV, a saved file that's cut short or opened twice, two tabs, Undo, the largest shots, a phone's screen and 600 random steps. Nothing panicked, and I found no fault in working out the needed frames.

### Bugs, worst first

**1. A bulleted list is read as negative frames, and the page says that missing frames are on hand.**

- Input: in the blank shot, paste these two lines into Plate's Frames on hand, and press Enter. Each starts with a space, as a list from an email or a YAML file does.

  ```
   - 1001-1030
   - 1034-1048
  ```

- Right answer: 1031-1033 to order, or else a refusal, which the same lines get without their first spaces. SPEC.md says that gaps are preserved, and these are frames that nobody rendered.
- It did: the field became `-1034-1048`, with no notice. The verdict was "Every needed frame is on hand", and Copy the order was disabled. It was the same after a reload.
- Likewise, `1001  - 1048`, with two spaces before the dash, is accepted as the two frames -1048 and 1001, and 47 frames are to order. `1001 - 1048` is read as a range, and README.md has `1001 -1048` refused to prevent just this reading.

**2. With two tabs open, a replaced shot is lost, though the page has promised that Undo can bring it back.**

- Input: in one tab, name the shot ABC_010, and don't save it. In a second tab, choose New, Blank shot and Replace. Go back to the first tab, which now has the blank shot too, and add a Shift.
- Right answer: Undo can still bring back ABC_010, or else the question warns that it may not. The question said "Undo can bring it back, but only until this page is closed or reloaded", and neither tab was closed or reloaded.
- It did: Undo became disabled in the second tab, and went back only to the blank shot in the first. ABC_010 was gone, with no notice in either.
- Likewise, in one tab, Undo no longer reaches the replaced shot after 200 more changes. Neither the question nor README.md gives that limit.

**3. Some pastes of file names lose frames without a word, so frames that are on hand get ordered again.**

- Input: in the blank shot, paste `plate.1001-1010,1020-1040#.exr` into Plate's Frames on hand, with `plate.1048.exr` on a second line.
- Right answer: a refusal, since README.md says that a paste "is refused if a line mentions other frames too, as a list or a second name does". Reading all 32 frames would do as well.
- It did: accepted it as just 1048, with "47 frames to order".
- It's the same with `plate.[1001-1010,1020-1040].exr` or `plate.{1001..1040}.exr` as the first line. Each of `plate.1001..1048.exr` and `plate.1001.exr-plate.1048.exr` alone also gives just 1048. A name that's pasted straight after the list in the field, as `1001-1048plate.1049.exr`, gives just 1049.

**4. A shot within the limits can take well over "a few seconds" for each change.** A real shot is unlikely to be like this one.

- Input: Plate, 74 Blends, a Retime of 400%, a Blend, a Retime of 10000%, a Blend, and a Delivery of 1001. Each Blend is 50 before and 50 after, and each Retime pivots on 1001. Then change the Shot name.
- Right answer: a few seconds, as README.md says for 80 boxes of 50,000 frames.
- It did: about 13 seconds for each change, in the test browser. A load took 25 seconds, and a load with three changes took 65.

### For the owner to decide

README.md names each of these gaps or rules. I tried them, and they could hurt someone.

- **Should any file with a number in its name count as a frame?** Drop three empty frames with `ABC_010.mov`, and frame 10 is on hand. Drop them with the `._plate.1.exr` and so on that macOS leaves on some drives, and the verdict is "Every needed frame is on hand", though no frame was rendered. The notice does count the three empty files.
- **Should a pasted listing with sizes be refused?** Three lines of `ls -l` that each have size 0 and the same time are accepted as three frames on hand. The same files would be left out if they were dropped.
- **Should more forms count as slips?** With no notice, `1,100, 1,101` is frames 1, 100 and 101, and `1 001-1 048` is frames 1 and 48. With a tab before its dash, `1001 -1048` is frames -1048 and 1001.
- **Should the Order list on the page say that it's incomplete?** Unwire both inputs of Rooftop chase's Dissolve, and it shows "None" to order from each source, with no warning. The verdict, at the top of the page, names just input A. The CSV names both.
- **Should a Clip range bring a shot within the limits?** Give Plate `1001-1048`, follow it with a Blend of 25 and 25 and a Retime of 10000%, and deliver 1001-2000. It gets no list, though at most 48 frames could be needed.
