@import "stet/look";
@import "./styles/frame.css";
@import "./styles/panels.css";
@import "./styles/drawing.css";

@palette { color: #2f7d4f; gray: warm }
