@import "stet/look";

@palette { color: #e2b54e; gray: warm }

/* The workshop is always dim, so that the paper and the gold stand out. */
:root {
  color-scheme: dark;
  --font-heading: "Iowan Old Style", "Palatino Linotype", Palatino, "Book Antiqua", "Liberation Serif", serif;
  --radius: 8px;
  --gold: #e9c266;
  --graphite: #4a4238;
  --bole: #6b2a16;
  --velvet: radial-gradient(90% 90% at 40% 30%, #1f2d5c, #0e1430);
  --sepia: #38220a;
  --lapis: #23469c;
  --lapis-light: #a9c1ff;
  --verdigris: #0f8a76;
  --verdigris-light: #7fdcc8;
  --madder: #a83c78;
  --madder-light: #f3a5cf;
  --vermilion: #c2351d;
  font-variant-numeric: lining-nums;
}

body {
  min-height: 100dvh;
  background: radial-gradient(110% 80% at 35% 30%, #2b221b, #14100d) fixed #14100d;
}

h1, h2, h3 { font-family: var(--font-heading); font-weight: 600; letter-spacing: 0 }
