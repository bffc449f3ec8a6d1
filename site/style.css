@import "stet/look";
@import "./styles/frame.css";
@import "./styles/panels.css";
@import "./styles/drawing.css";
@import "./styles/build_sheet.css";

@palette { color: #2f7d4f; gray: warm }

:root {
  --trouble: light-dark(#c01818, #ff9a8f);
  --trouble-background: light-dark(#fdf0ed, #3a1c19);
}
