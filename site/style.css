@import "stet/look";
@import "./styles/frame.css";
@import "./styles/panels.css";
@import "./styles/drawing.css";
@import "./styles/build_sheet.css";

@palette { color: #2f7d4f; gray: warm }
