@import "stet/look";
@import "./styles/stage.css";
@import "./styles/panel.css";
@import "./styles/dialogs.css";
@import "./styles/small-screens.css";

@palette { color: #2fc4c9; gray: cool }

:root {
  --radius: 14px;
  --font-heading: "Iowan Old Style", "Palatino Linotype", Palatino, Georgia, serif;
  --ink: #f1fbfc;
  --soft-ink: #b9d8e0;
  --flag: #ff6a1a;
  --glass: rgb(5 22 42 / 0.74);
  --edge: rgb(190 235 245 / 0.18);
}
