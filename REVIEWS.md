# Reviews

## 2027-01-08, at 830d4c4

One bug was found, and no mistake in the arithmetic. Everything was tried on the built page, in desktop Chromium.

### Bug: a quick reload, or Back and then Forward, loses the last of what was typed

**Input.** Open `?topic=compare`, and click a of f. Type `101`, `17`, `2503` for f and `2503`, `-17`, `101` for g, over the old numbers, with Tab between fields and a steady four keys a second. The page says "Equivalent". Reload within half a second of the last key.

**The right answer.** The same six fields, and "Equivalent". README.md says that "a reload keeps whatever was typed", and that "Back and Forward restore every field, even straight after a burst of typing".

**What it did.** g came back as (2503, −17, 18), which nobody had typed: 18 is the c that was there before. The page said "Not equivalent", with no warning.

- Back does it too. Click Mirror images first, type the same, press the browser's Back 0.3 seconds after the last key, and then Forward. g comes back as (2503, −17, 9), with "Not equivalent", and the typed c is gone for good.
- It takes some sixteen characters in ten seconds, and all the later ones are lost if there's no pause. In Reduce, (123456789, −98765432, 987654321), at about six keys a second, came back as (123456789, −98765, 3).
- It happened with 0.3 and 0.45 seconds after the last key, and not with 0.7, or for a short form.

### For the owner to decide

README.md names each of these gaps.

- **A cut link gets a verdict with no warning.** `?topic=compare&f=101_17_2503&g=2503_-17_101` says "Equivalent". Without its last digit it says "Not equivalent", and so it does if it's cut just before `&g=`, where g becomes the usual (9, 25, 18). Likewise `d=-999479` cut to `d=-99947` lists another discriminant. The fields do show what was used. Should a link carry something that shows that it's whole?
- **A held Enter merges steps of Back.** After 120 quick presses on Use product as f, in A large group, eight Backs went to the forms of presses 118, 117, 116, 112, 108, 107, 106 and 105. At up to five presses a second, none of the last eight was skipped. Is that good enough?

### What else was tried, and was right

- 400 pairs in Compare, against a separate model with exact integers: every step, matrix and verdict. They included boundary forms, mirror images, nearly degenerate forms and coefficients of 1,000,000,000.
- 100 discriminants from −3 to −10,000,000, with high prime powers and groups that aren't cyclic: every copied line, read from the real clipboard, and the class group. The model found genera by Gauss's characters. For 400 compositions of their forms: F, the product, the orders and the identity.
- 30 odd links, each reloaded: bad escapes, control characters, Tamil digits, overlong numbers, repeated and empty fields, and each limit.
- 400 random clicks, edits, reloads, Backs and Forwards, with a pause before each of the last three. Every field, tab and answer came back.
- 3,500 random clicks, drags, zooms and keys, on extreme forms, at widths of 340 to 1,280 pixels. There was no panic, stall or sideways scroll.
- Sorting a list that has blank orders, the keys after a button is disabled, and the longest figures of a list at 320 pixels.

No other browser, real phone or screen reader was tried.
