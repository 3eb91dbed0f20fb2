@import "stet/look";
@import "./styles/layout.css";
@import "./styles/pictures.css";
@import "./styles/controls.css";
@import "./styles/phone.css";
@import "./styles/paper.css";

@palette { color: #c2186b; gray: warm }

:root {
  --font-heading: "Iowan Old Style", "Palatino Linotype", Palatino, Georgia, serif;
  --radius: 10px;
  --night: #1a1030;
  --brass: #f3d38a;
}
