# Reducing a Quadratic Form

Enter a positive definite form ax² + bxy + cy², and watch Gauss reduction shift and flip it while its root hops through the tiled upper half-plane into the fundamental domain.

- **Reduce** plays the moves, says why each is made, and shows the accumulated matrix at every step. Click any tile to start from the equivalent form there. For a root that's too deep to see, the camera zooms in and follows it.
- **Compare** reduces two forms together. It gives a matrix from one to the other, or says why there's none.
- **All reduced forms** lists and plots those of a discriminant, with the class number.

← and → step, and P plays. Drag the picture sideways, and pinch or Ctrl-scroll to zoom. The address holds your forms, so it can be shared.

The page has no server. It's written in Stet, whose pages are experimental, and it has only been tried in Chromium.

    stet run --watch    # serves it locally, and needs Node 22.15 or later
    stet test           # runs the tests, some of them in Chromium
    stet prove          # proves the claims
    stet release        # writes the site to site/dist, which works from any folder

## What the brief left open

- **Reduced** means |b| ≤ a ≤ c, with b ≥ 0 if |b| = a or a = c. The root is (−b + √D) / 2a, so the domain keeps the left half of its boundary.
- **Equivalent** means properly equivalent, by a matrix of determinant 1. So (2, 1, 3) and (2, −1, 3) are not equivalent, and the page says that only determinant −1 joins them.
- **A matrix** with rows (p, q) and (r, s) carries f to f(px + qy, rx + sy).
- **The list** includes imprimitive forms, marked with their common factor. The class number counts only the primitive ones.
- **Limits.** a and c go up to 1,000,000,000, which keeps the arithmetic exact and the root drawable. A list goes down to D = −10,000,000, past which the search would hold up the page. Anything larger is refused with a sentence.

## The rules, and how they're checked

These are proved of the code in site/src/rules, for every form within the limits.

| Rule | Where |
|-|-|
| Three integers are accepted exactly when they give a positive definite form. | form.stet |
| Every matrix has determinant 1. | matrix.stet |
| At every step the discriminant is the starting form's, and the accumulated matrix carries the starting form exactly to the current one. | reduction.stet |
| Each step's move turns the form before it into its own. Shifts and flips alternate, and always end at a reduced form, with no overflow. | reduction.stet |
| No two different reduced forms are equivalent, on the boundary or off it. | uniqueness.stet |
| Two forms are called equivalent exactly when their reduced forms match, and the matrix given then carries one to the other. Forms that are equivalent are never called anything else. | equivalence.stet |
| A discriminant's list has all of its reduced forms, each once, and nothing else. | classes.stet |

The rest is only tested:

- Reading the typed numbers, and writing out forms, matrices and explanations.
- The class number and the notes beside the list.
- That the page shows what the rules work out. Page tests read back its figures, lists and drawings, and compare them with answers worked by hand.
- The picture, the playback, the camera and the address. The picture uses floats, and no verdict depends on it. It leaves out tiles that are thinner than about a pixel.

Pinching, the wheel and the reduced-motion setting have no tests.

## The code

In site/src, rules/ is the exact arithmetic and its proofs, geometry/ is the half-plane in floats, text/ reads and writes the notation, state/ has the page's vars, and views/ draws them.

It uses Stet's look, tabs, shortcuts, icons, data_table, gestures and zoomable's buttons. Two parts were left:

- `Zoomable` itself enlarges a fixed picture that has edges. The half-plane has none, and is redrawn over fifteen orders of magnitude, so it uses gestures.
- The steps aren't a data_table, since they're a chain of buttons whose order is fixed.
