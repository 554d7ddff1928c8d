import ../rules/samples { form_of }

expect triple(form_of(24, -67, 47)) == "(24, −67, 47)"
expect polynomial(form_of(24, -67, 47)) == "24x² − 67xy + 47y²"
expect polynomial(form_of(1, 0, 5)) == "x² + 5y²"
expect polynomial(form_of(1, -1, 1)) == "x² − xy + y²"
expect [linear(0, -1), linear(1, 0), linear(-3, 4)] == ["−y", "x", "−3x + 4y"]
expect [fraction(-1, 2), fraction(3, 1)] == ["−1/2", "3"]
expect root(form_of(2, 1, 3)) == "(−1 + √−23) / 4"
expect root(form_of(1, 0, 1)) == "√−4 / 2"
expect [generator(:flip), generator(:shift(1)), generator(:shift(-120))] == ["S", "T", "T⁻¹²⁰"]
expect [group([]), group([4]), group([2, 3190])] == ["trivial", "C₄", "C₂ × C₃₁₉₀"]
expect polynomial(form_of(2, -1, 3), x: "z", y: "w") == "2z² − zw + 3w²"
expect bilinear(Bilinear { xz: 2, xw: -1, yz: 0, yw: -3 }) == "2xz − xw − 3yw"
