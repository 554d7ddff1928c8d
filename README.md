# Reducing a Quadratic Form

Enter a positive definite form ax² + bxy + cy², and watch Gauss reduction shift and flip it while its root hops through the tiled upper half-plane into the fundamental domain.

- **Reduce** plays the moves, says why each is made, and shows the accumulated matrix at every step. Click a tile to start from the equivalent form there. For a root that's too deep to see, the camera zooms in and follows it.
- **Compare** reduces two forms together. It gives a matrix from one to the other, or says why there's none.
- **Compose** works out the Gauss composite F of two forms, shows the identity that makes it so, and plays F's reduction to their product. It gives the orders of f, g and the product.
- **All reduced forms** lists and plots those of a discriminant, with the class number, the class group, the number of genera, and each primitive form's order and genus. A long list's picture opens on its lower roots, and Show all fits the rest. **Copy list** puts the whole list on the clipboard as plain text.

← and → step, and P plays. Drag the picture sideways, and pinch or Ctrl-scroll to zoom. Or Tab to the picture, where the arrows move around, +, − and 0 zoom, and Enter picks a tile. The address holds your forms, so it can be shared, and the browser's Back undoes a click that replaced them. If your device asks for reduced motion, the root and the camera cut from place to place.

The page has no server of its own, and any static host will do. It doesn't run when it's opened as a file. It's written in Stet, whose pages are experimental, and it has only been tried in Chromium.

    stet run --watch    # serves it locally, and needs Node 22.15 or later
    stet test           # runs the tests, most of the page's in Chromium
    stet test --scripts # also tries Ctrl-scroll, a hurried Back or reload, forced colors, the clipboard and the longest lists, and needs Python 3.10 and Chromium on the PATH
    stet prove          # proves the claims
    stet release        # writes the site to site/dist, which works from any folder of a host

## What the brief left open

- **Reduced** means |b| ≤ a ≤ c, with b ≥ 0 if |b| = a or a = c. The root is (−b + √D) / 2a, so the domain keeps the left half of its boundary.
- **Equivalent** means properly equivalent, by a matrix of determinant 1. So (2, 1, 3) and (2, −1, 3) are not equivalent, and the page says that only determinant −1 joins them.
- **A matrix** with rows (p, q) and (r, s) carries f to f(px + qy, rx + sy).
- **The list** includes imprimitive forms, marked with their common factor. The class number counts only the primitive ones.
- **A copied list** begins with D, h and the class group, and then has one entry to a line, by a and then the size of b. An entry ends with its order and genus, or else its common factor. The text depends only on the discriminant, and copying changes no field, address or view.
- **±** joins a form and its mirror image only when both are in the list, as in (3, ±2, 5). So b takes no sign when it's 0, or on the boundary, where b = a or a = c. The mirror image of (2, 2, 5) or (2, 1, 2) isn't reduced, and ± would count its class twice.
- **"Copied"**, or the sentence that the browser refused, stays until the discriminant or the tab changes, or the next copy.
- **Composing** needs forms of one discriminant, both primitive, with D at least −10,000,000. Otherwise a sentence gives the first of these that fails, f before g, and nothing is worked out. If f and g reduce to (a, b, c) and (a′, b′, c′), with m = (b + b′)/2 and e = gcd(a, a′, m), then F is the (A, B, C) of discriminant D with A = aa′/e², −A < B ≤ A, B ≡ b modulo 2a/e, B ≡ b′ modulo 2a′/e, and (m/e)B ≡ (bb′ + D)/(2e) modulo 2A. The product is F's reduced form.
- **Inverse of f** negates f's b, and then reduces. It needs only an f that Reduce would accept. **Compose with f** is offered for any primitive form in the list, whatever f is.
- **Use product as f** and **Inverse of f** are above the fields, so they stay under the pointer as the numbers grow and shrink.
- **An order** is a form's least positive power that's in the principal class. **The class group** is written as cyclic factors, each of whose sizes divides the next. Two primitive forms share **a genus** when one is the other times a square. Genera are numbered from 1 as they first appear in order of a and then b, however the table is sorted. An imprimitive form has no order or genus.
- **Limits.** a and c go up to 1,000,000,000, which keeps the arithmetic exact and the root drawable. A list goes down to D = −10,000,000, past which the search would hold up the page. Anything larger is refused with a sentence, whether it's typed or is a tile's form. Scramble leaves out a move that would pass the limit.
- **No server** means a static host. The page needn't open from a file.
- **A minus** can be a hyphen, the printed − or an en dash, at the start of any field. Commas and other notations are refused.
- **A garbled link** gives f or g, but not as three fields, or has a line break inside a number. That form's fields, or the discriminant's, open empty, with a sentence, and nothing is worked out for it. It stays so, even after a reload, until it's typed in or replaced. The rest of the link still counts. A form that's left out opens as the usual one, and an unknown topic as Reduce.
- **The browser's Back** undoes a pick of a tile, an example, Scramble f, Same as f, Use as f, Compare with f, Compose with f, Use product as f or Inverse of f. Each is one step in the history, if it changes what's in the fields of f, g or the discriminant. Back restores the tab and those fields exactly, with the reduction paused at step 0, and Forward redoes the change. Typing, stepping, playing, zooming and choosing a tab add no step. Changing f makes the list follow f.
- **Use as f, Compare with f and Compose with f** bring their answer into view: the picture, the verdict or the product, or else the sentence that says why there's none. If it's in view already, nothing scrolls. The page cuts to it without a glide, with or without reduced motion.
- **A reload,** or Back and then Forward, gives the tab and the fields as they were last seen, however soon it comes. In a burst of typing the address waits for half a second's pause, so each step's latest fields are also kept in the tab's session storage, which goes when the tab is closed.
- **A repeated click** does nothing if the first click put another button, field or tile in that place, as by opening a tab, moving the layout or moving the camera. A repeat is a click within 8 pixels, or a tap within 30, that comes within 1.5 seconds of the last. If the mouse hasn't moved at all, a click is a repeat however late it comes, unless the button that was clicked has gone, as with its tab. Moving away, the wheel or the browser's Back starts afresh. Every click counts on a button that stays in place.
- **Captions** are drawn over the routes, and move up or down to keep clear of the axis labels, the discs and each other. Discs that would overlap stand side by side, and a dot marks each true root, unless a third disc stands on it. In Compose only F has a caption, and if the root of f or g is out of view, its disc waits at the edge with an arrow toward it.
- **With forced colors,** as in a high-contrast theme, the current step takes the system's highlight, and the picture keeps its own colors.
- **A narrow table** puts each row's notes under its numbers, and on a small phone its button too. Blank orders and genera sort last, both ways.

## Limits of links, Back and clicks

- **A cut link** looks whole if it's cut inside its last number, or just before a form. It opens with no warning, and the answer is for the fields that it shows.
- **A link whose `&` has become `&amp;`** loses all that follows its first part. The usual forms open in place of those, with no warning.
- **A held Enter** can make some fifty steps in ten seconds, which passes the browser's limits. Later steps can then be merged or dropped, so Back skips them.
- **A browser that lacks the Navigation API, or refuses session storage,** has only the address to keep the fields in. There each key is saved to it at once, and counts toward those fifty. Past them, a reload or Back can lose the last moment's keys.
- **On a phone,** the browser's Back to a long list can land in the guide, below the list.
- **Scramble f and Next page** can move from under the pointer, and a repeated click there then does nothing.

## The rules, and how they're checked

These are proved within the limits: a and c up to 1,000,000,000, and for lists and composition, D down to −10,000,000. The files are in site/src.

| Rule | Where |
|-|-|
| Three integers are accepted exactly when they give a positive definite form. A discriminant is accepted exactly when it's negative, and 0 or 1 modulo 4. A number that's written the usual way, such as `67`, `-67`, `−67` or `–67` with an en dash, is read exactly, and no text crashes the reader. | rules/form.stet, text/entry.stet |
| Every matrix has determinant 1. | rules/matrix.stet |
| At every step the discriminant, b² − 4ac, is the starting form's, and the accumulated matrix carries the starting form exactly to the current one. | rules/form.stet, rules/reduction.stet |
| The first matrix is the identity. Each later one is the one before times its move, on the right. A shift replaces x by x + ky, and a flip replaces (x, y) by (−y, x). | rules/reduction.stet |
| Each move turns one step's form into the next. It's a shift just when b is outside −a < b ≤ a, and then it brings b inside. | rules/reduction.stet |
| Shifts and flips alternate, always reach a reduced form with no overflow, and stop at the first one. | rules/reduction.stet |
| No two different reduced forms are equivalent, on the boundary or off it. | rules/proofs/uniqueness.stet |
| Two forms are called equivalent exactly when their reduced forms match. The matrix given then carries one to the other, by reducing the first and undoing the reduction of the second. Forms that are equivalent are never called anything else. | rules/equivalence.stet, rules/proofs/verdicts.stet |
| A discriminant's list has all of its reduced forms, each once, and nothing else. Each form of that discriminant is equivalent to exactly one of them. The list's orders, genera and class group are only tested. | rules/classes.stet, rules/proofs/listed_classes.stet |
| With each ± written out, the entries that Copy list works from give every reduced form of the discriminant once, and nothing else. They go by a and then the size of b, and a b of 0 is never paired. Writing them as text is only tested. | rules/mirrors.stet, rules/proofs/unfolding.stet |
| The common factor is the greatest number that divides a, b and c, and equivalent forms have the same one. The class number counts the listed forms where it's 1. | rules/classes.stet, rules/proofs/listed_classes.stet |
| Two forms can be composed exactly when they share a discriminant, are primitive and are within the limit. Otherwise the reason that's given is the first that applies. | rules/composition.stet |
| The composite F has the discriminant of f and g, and meets the definition under Composing, above. Nothing overflows on the way. | rules/composition.stet |
| The equation that Compose shows is true for all integers: f's reduced form at (x, y), times g's at (z, w), is F(X, Y). There X begins e·xz, and Y = (a·xw + a′·yz + m·yw)/e. | rules/composition.stet |
| The product is F's reduced form, and depends only on the classes of f and g. | rules/composition.stet, rules/proofs/group_laws.stet |
| The product of two primitive reduced forms of one discriminant is another. It's commutative and associative, the principal form is its identity, and a form times its inverse is principal. | rules/proofs/group_laws.stet |
| An order in Compose is the form's least positive power that's principal. That the search for it always ends is only tested. | rules/composition.stet |
| Two tiles get the same one of the six shades exactly when their matrices are in the same coset of Γ(2). | geometry/cosets.stet, geometry/tiling.stet |
| A tile offers the form that the tile's matrix carries to f's reduced form, unless that's past the limits. Which tile was clicked, and where a root is drawn, are only tested. | geometry/tiling.stet |

**Where the proofs stop.** They cover the arithmetic, and not which numbers the page hands to it, or how it shows the answers. They're of the Stet source, and not of the JavaScript that's built from it. They assume Stet's own library, and that memory doesn't run out. That matrices fit in 64 bits is proved for reducing and comparing, and checked as the page runs for the tiles.

**Only tested:**

- The list's orders, cyclic factors and genera. For every discriminant down to −1,500, the orders and genera are compared with a slow model that follows their definitions. Down to −5,000, and for six near the limit, a group with those factors has just those orders, and the genera are all one size and as many as Gauss's formula says.
- That the longest lists appear within a second. They take 0.1 to 0.3 seconds in a desktop's Chromium, and no phone has been timed.
- The text of a copied list, and that both forms of a ± have its order, genus or factor. The entries are compared with a slow model for every discriminant down to −3,000, and for four near the limit.
- That Copy list reaches the clipboard, says so or tells of a refusal, and changes nothing else. Its notice is a status for screen readers, but none has been tried.
- Reading spaces, a plus, leading zeros or an overlong number, refusing other notations, and which sentence a refusal gets.
- Writing out forms, matrices and explanations, and the notes beside the list.
- That the page shows what the rules work out. Page tests read back its figures, lists and drawings, and compare them with answers worked separately. That includes figures past 2⁵³, the list's later pages, and sorting it by each column.
- Finding the tiles in view and the one under the pointer, and drawing each in its shade.
- The rest of the picture, the playback, the camera and the address. The picture uses floats, and no verdict depends on it. It leaves out tiles that are thinner than about a pixel.
- That a link's form is either shown as it was given or called garbled.
- That a reload keeps whatever was typed, and that Back and Forward restore every field, even straight after a burst of keys or clicks.
- That a repeated click does nothing to what the first one brought, that Compose's two buttons stay in place, and that a listed form's answer comes into view. Each is tried at a few widths from 320 or 390 pixels up, with a simulated mouse and finger.
- That the steps and the axis labels have a contrast of 4.5 to 1 in every tab, light and dark, with and without forced colors, and that a current step stands out with them. That's measured on Chromium's emulation, and no real contrast theme has been tried.
- That Whole route keeps the root in view through every hop.
- That fields, tabs, the table's figures, captions, the roots' letters and a tile's offer show in full, and that captions keep clear of the axis labels and each other, at a few widths from 320 pixels up. That depends on the device's fonts.
- Dragging, pinching, the wheel, the keys and the reduced-motion setting, with simulated input in Chromium.

**Checked at run time.** The cyclic factors multiply to the number of forms that have an order, each divides the next, and every order divides the largest. Those rules are checked on every call, since the search for a factor takes no other answer, and stops with an error if it finds none. In the picture, the notation and the views, a sum or an index that the compiler can't prove safe is checked as it runs, so it can't silently go wrong.

## The code

In site/src, rules/ is the exact arithmetic, rules/proofs/ is what only proves it, geometry/ is the half-plane in floats, text/ reads and writes the notation and links, state/ has the page's vars, and views/ draws them.

It uses Stet's look, tabs, shortcuts, icons, data_table, gestures and zoomable's buttons. Five parts were left:

- `Zoomable` itself enlarges a fixed picture that has edges. The half-plane has none, and is redrawn over fifteen orders of magnitude, so it uses gestures.
- gestures' `Taps` only says that two taps are a double one. A stray click can come later, and depends on what the first one moved.
- The steps aren't a data_table, since they're a chain of buttons whose order is fixed.
- data_table's cards for phones are off, since the list is read down its columns of numbers.
- "Copied" isn't a toast, since it belongs by its button, and stays until the discriminant or the tab changes.
