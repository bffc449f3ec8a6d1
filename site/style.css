@import "stet/look";
@import "./styles/drawing.css";

@palette { color: #2f7d4f; gray: warm }
