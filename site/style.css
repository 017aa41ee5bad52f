@import "stet/look";

@palette { color: #f5a65b }

:root {
  --font-heading: "Iowan Old Style", Palatino, "Palatino Linotype", Georgia, serif;
  --font-size: 14px;
}

body {
  background: radial-gradient(90% 110% at 0% 45%, #3a1c3a, #15112c 55%, #090a1c) fixed;
}

.globe { width: 100%; height: 700px }
.portrait { width: 340px; height: 200px }
