@import "stet/look";

/* The chips are the color of this page, so everything round them is ink and paper. */
@palette { color: #2f5d50; gray: warm; buttons: ink }

:root {
  --font-heading: "Charis SIL", Charter, "Iowan Old Style", Georgia, "Liberation Serif", serif;
  --radius: 8px;
}
