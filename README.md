# Reducing a Quadratic Form

This page shows Gauss reduction at work, for a reading group on modular forms. You enter a positive definite form ax² + bxy + cy², written (a, b, c) for short, and watch its root hop through the tiled upper half-plane into the fundamental domain. It has four tabs.

- **Reduce** plays the moves for a form f, says why each is made, and shows the accumulated matrix at every step.
- **Compare** reduces f and a second form g together. It gives a matrix from one to the other, or says why there's none.
- **Compose** works out the Gauss composite F of f and g, shows the identity that makes it so, and plays F's reduction to their product. It gives the orders of f, g and the product.
- **All reduced forms** lists and plots those of a discriminant D = b² − 4ac. It gives the class number, the class group, the number of genera, and each primitive form's order and genus.

## Running it

The page is written in Stet. To serve it on your own machine, which takes Node 22.15 or later, run this in the project's folder:

    stet run --watch

To publish it, run `stet release`, and put site/dist in any folder of a static host. The page needs no server of its own, but it doesn't run when it's opened as a file.

## Reducing a form

With the page running, open <http://127.0.0.1:8080/?f=58_-41_9>, or type 58, -41 and 9 into the three fields. The steps appear under the picture.

| Step | Why it's made | Form | Rows of the matrix so far |
|-|-|-|-|
| start of f | | (58, −41, 9) | (1, 0) and (0, 1) |
| flip S | a = 58 is more than c = 9. | (9, 41, 58) | (0, −1) and (1, 0) |
| shift T⁻² | b = 41 is outside −9 < b ≤ 9. | (9, 5, 12) | (0, −1) and (1, −2) |

Press Play to watch the root hop into the golden tile, or click the last step. The panel then shows the reduced form 9x² + 5xy + 12y², and says that it equals f(−y, x − 2y). The matrix has determinant 1, the discriminant is still −407, and the root is (−5 + √−407) / 18.

The keys ← and → step, and P plays. You can drag the picture sideways, pinch or Ctrl-scroll to zoom, and click a tile to start from the equivalent form there. You can also Tab to the picture, where the arrows move around, +, − and 0 zoom, and Enter picks a tile. The address holds your forms, so you can share it.

## The rules

### What must always hold

1. The discriminant never changes. The accumulated matrix has determinant 1, and carries the starting form exactly to the current one.
2. Two forms are called equivalent exactly when their reduced forms match, on the boundary or off it.
3. The identity that Compose shows is true for all integers, and F has the discriminant of f and g.
4. The product depends only on the classes of f and g, and makes a discriminant's primitive reduced forms a commutative group. A list's orders, cyclic factors and genera are those of that group.
5. The page never shows a result for any form but the one in its fields, and never puts another form in place of one that a link gave.
6. After a click has replaced a form, the browser's Back restores the tab and the fields exactly. A reload, or Back and then Forward, gives them as they were last seen, however soon it comes.
7. A repeated click does nothing to another button, field or tile that the first click put in its place.
8. A copied list depends only on its discriminant, and copying changes no field, address or view.
9. Every step's form and matrix can be read, in every theme.

[Limits](#limits) says where a damaged link or a browser falls short of rules 5 and 6.

### Forms and reduction

- A form is **reduced** when |b| ≤ a ≤ c, with b ≥ 0 if |b| = a or a = c. Its root is (−b + √D) / 2a, so the fundamental domain keeps the left half of its boundary.
- A **matrix** with rows (p, q) and (r, s) carries f to f(px + qy, rx + sy).
- **Equivalent** means properly equivalent, by a matrix of determinant 1. So (2, 1, 3) and (2, −1, 3) are not equivalent, and the page says that only determinant −1 joins them.
- A **minus** can be a hyphen, the printed − or an en dash, at the start of any field. Commas and other notations are refused.

### Composition

- Two forms are **composed** only if they have one discriminant, are both primitive, and are within the limit on D. Otherwise a sentence gives the first of these that fails, f before g, and nothing is worked out.
- Suppose that f and g reduce to (a, b, c) and (a′, b′, c′), and let m = (b + b′)/2 and e = gcd(a, a′, m). Their **composite** F is the (A, B, C) of discriminant D with A = aa′/e², −A < B ≤ A, B ≡ b modulo 2a/e, B ≡ b′ modulo 2a′/e, and (m/e)B ≡ (bb′ + D)/(2e) modulo 2A. Their **product** is F's reduced form.
- A form's **order** is its least positive power that's in the principal class.
- **Inverse of f** negates f's b, reduces that form, and makes it g. It needs only an f that Reduce would accept.

### The list of reduced forms

- The list is that of f's discriminant until another is entered. Changing f makes it follow f again.
- It includes **imprimitive** forms, marked with their common factor. They have no order or genus, and the class number doesn't count them. Blank orders and genera sort last, both ways.
- The **class group** is written as cyclic factors, each of whose sizes divides the next.
- Two primitive forms share a **genus** when one is the other times a square. Genera are numbered from 1 as they first appear in order of a and then b, however the table is sorted.
- **Compose with f** is offered for any primitive form in the list, whatever f is.
- **Copy list** puts the whole list on the clipboard as plain text. It begins with D, the class number h and the class group, and then has one entry to a line, by a and then the size of b. An entry ends with its order and genus, or else its common factor.
- In that text, **±** joins a form and its mirror image only when both are in the list, as in (3, ±2, 5). So b takes no sign when it's 0, or on the boundary, where b = a or a = c. The mirror image of (2, 2, 5) or (2, 1, 2) isn't reduced, and ± would count its class twice.
- The word **"Copied"**, or the sentence that the browser refused, stays until the next copy, or until the discriminant or the tab changes.

### Links, Back and reloading

- A form that a link leaves out opens as the usual one, and an unknown topic opens as Reduce.
- A link is **garbled** if it gives f or g, but not as three fields, or has a line break inside a number. That form's fields, or the discriminant's, open empty, with a sentence, and nothing is worked out for it. It stays so, even after a reload, until it's typed in or replaced. The rest of the link still counts.
- The browser's **Back** undoes a pick of a tile, an example, Scramble f, Same as f, Use as f, Compare with f, Compose with f, Use product as f or Inverse of f. Each is one step in the history, if it changes what's in the fields of f, g or the discriminant. Back leaves the reduction paused at step 0, and Forward redoes the change. Typing, stepping, playing, zooming and choosing a tab add no step.
- In a burst of typing, the address waits for half a second's pause. So each step's latest fields are also kept in the browser tab's session storage, which goes when that tab is closed.

### Clicks and scrolling

- A click can put something else under the pointer by opening a tab, moving the layout or moving the camera, and rule 7 then drops its repeats. A **repeat** is a click within 8 pixels, or a tap within 30, that comes within 1.5 seconds of the last. If the mouse hasn't moved at all, a click is a repeat however late it comes, unless the button that was clicked has gone, as with its tab. Moving away, the wheel or the browser's Back starts afresh.
- Every click counts on a button that stays in place. Use product as f and Inverse of f are above the fields, so they stay under the pointer as the numbers grow and shrink.
- Use as f, Compare with f and Compose with f bring their answer into view. That's the picture, the verdict or the product, or else the sentence that says why there's none. The page cuts to it without a glide, with or without reduced motion, and nothing scrolls if it's in view already.

### The picture and the layout

- For a root that's too deep to see, the camera zooms in and follows it. A long list's picture opens on its lower roots, and Show all fits the rest.
- If the device asks for reduced motion, the root and the camera cut from place to place.
- Captions are drawn over the routes, and move up or down to keep clear of the axis labels, the discs and each other. Discs that would overlap stand side by side, and a dot marks each true root, unless a third disc stands on it.
- In Compose only F has a caption. If the root of f or g is out of view, its disc waits at the edge with an arrow toward it.
- With forced colors, as in a high-contrast theme, the current step takes the system's highlight, and the picture keeps its own colors.
- A narrow table puts each row's notes under its numbers, and on a small phone its button too.

## Limits

- a and c go up to 1,000,000,000, which keeps the arithmetic exact and the root drawable. Lists and composition go down to D = −10,000,000, past which the search would hold up the page. Anything larger is refused with a sentence, whether it's typed or is a tile's form. Scramble f leaves out a move that would pass the limit.
- The picture leaves out tiles that are thinner than about a pixel.
- A link looks whole if it's cut inside its last number, or just before a form. It opens with no warning, and the answer is for the fields that it shows.
- A link whose `&` has become `&amp;` loses all that follows its first part. The usual forms open in place of those, with no warning.
- A held Enter can make some fifty steps in ten seconds, which passes the browser's limits. Later steps can then be merged or dropped, so Back skips them.
- A browser that lacks the Navigation API, or refuses session storage, has only the address to keep the fields in. There each key is saved to it at once, and counts toward those fifty. Past them, a reload or Back can lose the last moment's keys.
- On a phone, the browser's Back to a long list can land in the guide, below the list.
- Scramble f and Next page can move from under the pointer, and a repeated click there then does nothing.
- Stet's pages are experimental, and this one has only been tried in Chromium. No real phone, contrast theme or screen reader has been tried.

## What is proved, and what is only tested

The arithmetic of rules 1 to 4 is proved, except for a list's orders, factors and genera. The other rules, and all that the page draws, are only tested. These commands run the checks:

    stet prove          # proves the claims
    stet test           # runs the tests, most of the page's in Chromium
    stet test --scripts # also tries the built page, and needs Python 3.10 and Chromium on the PATH

### Proved

These hold for every input within the limits on a, c and D. The files are in site/src.

| What is proved | Where |
|-|-|
| Three integers are accepted exactly when they give a positive definite form. A discriminant is accepted exactly when it's negative, and 0 or 1 modulo 4. A number that's written the usual way, such as `67`, `-67`, `−67` or `–67` with an en dash, is read exactly, and no text crashes the reader. | rules/form.stet, text/entry.stet |
| Rule 1 holds at every step of a reduction, and every matrix has determinant 1. | rules/form.stet, rules/matrix.stet, rules/reduction.stet |
| The first matrix is the identity. Each later one is the one before times its move, on the right. A shift replaces x by x + ky, and a flip replaces (x, y) by (−y, x). | rules/reduction.stet |
| Each move turns one step's form into the next. It's a shift just when b is outside −a < b ≤ a, and then it brings b inside. Shifts and flips alternate, always reach a reduced form with no overflow, and stop at the first one. | rules/reduction.stet |
| No two different reduced forms are equivalent, on the boundary or off it. | rules/proofs/uniqueness.stet |
| Rule 2 holds, and forms that are equivalent are never called anything else. The matrix that's given carries f to g, by reducing f and undoing the reduction of g. | rules/equivalence.stet, rules/proofs/verdicts.stet |
| A discriminant's list has all of its reduced forms, each once, and nothing else. Each form of that discriminant is equivalent to exactly one of them. | rules/classes.stet, rules/proofs/listed_classes.stet |
| The common factor is the greatest number that divides a, b and c, and equivalent forms have the same one. The class number counts the listed forms where it's 1. | rules/classes.stet, rules/proofs/listed_classes.stet |
| With each ± written out, the entries that Copy list works from give every reduced form of the discriminant once, and nothing else. They go by a and then the size of b, and a b of 0 is never paired. | rules/mirrors.stet, rules/proofs/unfolding.stet |
| Two forms can be composed exactly when they share a discriminant, are primitive and are within the limit. Otherwise the reason that's given is the first that applies. | rules/composition.stet |
| F meets the definition under Composition, above, and nothing overflows on the way. Rule 3 holds: f's reduced form at (x, y), times g's at (z, w), is F(X, Y). There X begins e·xz, and Y = (a·xw + a′·yz + m·yw)/e. | rules/composition.stet, rules/proofs/composition_steps.stet |
| The product is F's reduced form, and depends only on the classes of f and g. The product of two primitive reduced forms of one discriminant is another. It's commutative and associative, the principal form is its identity, and a form times its inverse is principal. | rules/composition.stet, rules/proofs/group_laws.stet |
| An order in Compose is the form's least positive power that's principal. That the search for it always ends is only tested. | rules/composition.stet |
| Two tiles get the same one of the six shades exactly when their matrices are in the same coset of Γ(2). | geometry/cosets.stet, geometry/tiling.stet |
| A tile offers the form that the tile's matrix carries to f's reduced form, unless that's past the limits. Finding the tile that was clicked is only tested. | geometry/tiling.stet |

The proofs cover the arithmetic, and not which numbers the page hands to it, or how it shows the answers. They're of the Stet source, and not of the JavaScript that's built from it. They assume Stet's own library, and that memory doesn't run out.

### Checked as the page runs

- The cyclic factors multiply to the number of forms that have an order, each divides the next, and every order divides the largest. That's checked on every call, since the search for a factor takes no other answer, and stops with an error if it finds none.
- That matrices fit in 64 bits is proved for reducing and comparing, but only checked for the tiles. In the picture, the notation and the views, any sum or index that the compiler can't prove safe is checked too, so it can't silently go wrong.

### Only tested

- **A list's orders and genera** are compared with a slow model that follows their definitions, for every discriminant down to −1,500. Down to −5,000, and for six near the limit, a group with the given cyclic factors has just those orders, and the genera are all one size and as many as Gauss's formula says.
- **A copied list's text** is compared with a slow model for every discriminant down to −3,000, and for four near the limit. That also shows that both forms of a ± have its order, genus or factor. Other tests see that Copy list reaches the clipboard, changes nothing else, and tells of its success or refusal in a status for screen readers.
- **Reading and writing text** is tested on spaces, a plus, leading zeros, overlong numbers and other notations, and on which sentence a refusal gets. So is writing out forms, matrices, explanations and the notes beside the list.
- **The page's figures, lists and drawings** are read back, and compared with answers that were worked separately. That includes the example above, figures past 2⁵³, the list's later pages, and sorting it by each column.
- **The picture** uses floats, and no verdict depends on it. Tests cover which tiles are in view, their shades, the one under the pointer, where each root is drawn, the playback and the camera, and that Whole route keeps the root in view through every hop.
- **Links, Back and reloading** are tested on cut and garbled links, and straight after bursts of keys and clicks.
- **Repeated clicks,** the places of Compose's two buttons and the scroll to an answer are each tried at a few widths from 320 or 390 pixels up. The mouse and the finger are simulated, as they are for dragging, pinching and the wheel, and so are the keys and the reduced-motion setting.
- **Contrast** is measured in every tab, light and dark, with and without Chromium's emulation of forced colors. The steps and the axis labels have 4.5 to 1, and a current step stands out with forced colors.
- **The layout** is tried at a few widths from 320 pixels up. The fields, the tabs, the table's figures, the captions, the roots' letters and a tile's offer show in full, and captions keep clear of the axis labels and each other. That depends on the device's fonts.
- **The longest lists** appear within a second. They take 0.1 to 0.3 seconds in a desktop's Chromium.

## The code

The page starts at site/src/app.stet, and these folders are beside it.

- rules/ has the exact arithmetic that runs, with its claims.
- rules/proofs/ has the lemmas and theorems about that arithmetic, and nothing in it runs.
- geometry/ has the half-plane, in floats.
- text/ reads and writes numbers, notation and links.
- state/ has the page's vars, and keeps the address and the history up with them.
- views/ draws the page, and hears the pointer and the keys.
- page_tests/ has a file of the page's tests for each subject, and their shared helpers.

The scripts in test/ try what a test tab can't, such as Ctrl-scroll, the middle button, a hurried Back or reload, forced colors, the real clipboard and the time that a long list takes.

Spec functions, the limits that are written out in claims, and slow models repeat the code on purpose. Keep them apart from what they check, or one slip would change both.

The page uses Stet's look, tabs, shortcuts, icons, data_table, gestures and zoomable's buttons. It does without five parts that might seem to fit.

- `Zoomable` itself enlarges a fixed picture that has edges. The half-plane has none, and is redrawn over fifteen orders of magnitude, so it uses gestures.
- gestures' `Taps` only says that two taps are a double one. A stray click can come later, and depends on what the first one moved.
- The steps aren't a data_table, since they're a chain of buttons whose order is fixed.
- data_table's cards for phones are off, since the list is read down its columns of numbers.
- "Copied" isn't a toast, since it belongs by its button, and stays until the discriminant or the tab changes.
