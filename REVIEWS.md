# Reviews

## 2027-01-08, at 830d4c4

One bug was found, and no mistake in the arithmetic. Everything was tried on the built page, in desktop Chromium.

### Bug: a quick reload, or Back and then Forward, loses the last of what was typed

**Input.** Open `?topic=compare`, and click a of f. Type `101`, `17`, `2503` for f and `2503`, `-17`, `101` for g, over the old numbers, with Tab between fields and a steady four keys a second. The page says "Equivalent". Reload within half a second of the last key.

**The right answer.** The same six fields, and "Equivalent". README.md says that "a reload keeps whatever was typed", and that "Back and Forward restore every field, even straight after a burst of typing".

**What it did.** g came back as (2503, −17, 18), which nobody had typed: 18 is the c that was there before. The page said "Not equivalent", with no warning.

- Back does it too. Click Mirror images first, type the same, press the browser's Back 0.3 seconds after the last key, and then Forward. g comes back as (2503, −17, 9), with "Not equivalent", and the typed c is gone for good.
- It takes some sixteen characters in ten seconds, and all the later ones are lost if there's no pause. In Reduce, (123456789, −98765432, 987654321), at about six keys a second, came back as (123456789, −98765, 3).
- It happened with 0.3 and 0.45 seconds after the last key, and not with 0.7, or for a short form.

### For the owner to decide

README.md names each of these gaps.

- **A cut link gets a verdict with no warning.** `?topic=compare&f=101_17_2503&g=2503_-17_101` says "Equivalent". Without its last digit it says "Not equivalent", and so it does if it's cut just before `&g=`, where g becomes the usual (9, 25, 18). Likewise `d=-999479` cut to `d=-99947` lists another discriminant. The fields do show what was used. Should a link carry something that shows that it's whole?
- **A held Enter merges steps of Back.** After 120 quick presses on Use product as f, in A large group, eight Backs went to the forms of presses 118, 117, 116, 112, 108, 107, 106 and 105. At up to five presses a second, none of the last eight was skipped. Is that good enough?

### What else was tried, and was right

- 400 pairs in Compare, against a separate model with exact integers: every step, matrix and verdict. They included boundary forms, mirror images, nearly degenerate forms and coefficients of 1,000,000,000.
- 100 discriminants from −3 to −10,000,000, with high prime powers and groups that aren't cyclic: every copied line, read from the real clipboard, and the class group. The model found genera by Gauss's characters. For 400 compositions of their forms: F, the product, the orders and the identity.
- 30 odd links, each reloaded: bad escapes, control characters, Tamil digits, overlong numbers, repeated and empty fields, and each limit.
- 400 random clicks, edits, reloads, Backs and Forwards, with a pause before each of the last three. Every field, tab and answer came back.
- 3,500 random clicks, drags, zooms and keys, on extreme forms, at widths of 340 to 1,280 pixels. There was no panic, stall or sideways scroll.
- Sorting a list that has blank orders, the keys after a button is disabled, and the longest figures of a list at 320 pixels.

No other browser, real phone or screen reader was tried.

## 2027-01-08, again, at 077f1b5

This review looked where the one above didn't: double-clicks, touch, display settings, the picture's geometry and the words of each step. Two more bugs were found, and no mistake in the arithmetic. The code hasn't changed, so the bug above still stands. Everything was tried on the built page, in Chromium.

### Bug: a double-click on Compare with f answers "Equivalent" for a form that isn't

**Input.** In a window of 1280 × 800, open `?topic=census`, where f is (24, −67, 47). Click Show (2, −1, 3), and then double-click Compare with f.

**The right answer.** g = (2, −1, 3) and "Not equivalent", as one click gives. That's the form that was chosen, and f reduces to (2, 1, 3). A double-click on Compose with f does keep the chosen form.

**What it did.** Compare showed g = (2, −3, 4), which nobody had chosen, and "Equivalent", with no warning. The verdict is true of the fields, but it's the opposite of the answer to what was asked. The browser's Back brings back (2, −1, 3), if the change is noticed.

- It happened in all 18 tries with lists of 2 to 7 forms, in windows 1,280, 1,366 and 1,920 pixels wide. Any gap from 0 to 0.4 seconds between the clicks did it.
- It didn't happen with lists of more than ten forms, or at touch widths of 390 and 820. At 1,024, a double-tap did it for a list of two.
- Use as f goes wrong too. A double-click on it for (2, −1, 3) made f (2, −5, 6).

### Bug: in a high-contrast theme, the current step's form and matrix can't be read

**Input.** Turn on forced colors, as Windows' contrast themes do. Here that was Chromium's emulation of `forced-colors: active`. Open `?topic=compare`, and look at the steps under the picture. Click Next.

**The right answer.** Each step shows its form and matrix. SPEC.md says that "the accumulated change of variables appears at every step".

**What it did.** In the light theme, the current step of f and that of g were empty but for their titles: white on white. In the dark theme they were black on nearly black. The other steps could be read. Compare shows the current step's matrix nowhere else. In the light theme, the axis labels were also very faint.

### For the owner to decide

- **On a phone, Compare with f can leave its verdict out of sight.** At 390 × 750, open `?topic=census&f=2_1_60`, show (2, −1, 60), and press Compare with f. The screen then holds the last steps and the guide. The verdict is 330 pixels above it, and the picture, fields and tabs are higher still. A desktop does the same with 100 rows to a page. Should a button that opens another tab bring the answer into view?
- **A link whose `&` has become `&amp;` gets a verdict on other forms.** `?topic=compare&amp;f=2_1_3&amp;g=2_-1_3` opens the usual f and g, and says "Equivalent" with no warning, though the link's forms aren't. This follows README.md's rule for a form that's left out, and belongs with the cut link above.

### What else was tried, and was right

- 102 forms in Reduce, with a and c up to 1,000,000,000, against a separate exact model. At each of their 943 steps: the polynomial, substitution, matrix, discriminant and root, and the explanation's direction and its reason for a flip or a stop.
- For each of those forms, where one step's root and the axis labels were drawn, to a third of a pixel, in Whole route or Follow the root. At 1,224 places under the pointer, the form that the tile offered.
- Emulated touch: taps, a long press, drags, scrolling, and a tap that stops a fling. Five kinds of pinch each moved the picture and picked no tile, in a fresh browser. In a tab that was reused, some pinches sent the page no events at all, which I put down to the emulation.
- The other mouse buttons, and a drag that's let go outside the picture. The page leaves Alt with an arrow, and Ctrl with +, 0 or P, to the browser.
- Twenty Backs and then twenty Forwards with almost no pause, and leaving for another page and coming back.
- Typing in the middle of a field, undo, an input method's unfinished text, and 16 odd pastes, each reloaded. A no-break space or an invisible mark beside a number is refused with a sentence.
- Hosting in a folder with a space and Tamil letters in its name, with and without `index.html`. Dark mode.
- The longest list, and composing its forms, with the processor slowed six times. Nothing took over half a second.

No other browser, real phone, real contrast theme or screen reader was tried.
