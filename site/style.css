@import "stet/look";

@palette { color: #3f5d52; gray: warm; buttons: ink }

:root {
  --font-heading: "Iowan Old Style", "Palatino Linotype", Palatino, Georgia, "Liberation Serif", serif;
  --font-size: 14px;

  --desk: light-dark(#f4f0e7, #161513);
  --paper: light-dark(#fffefb, #22201d);
  --ink: light-dark(#24211c, #ece7dc);
  --faint-ink: light-dark(#8f887b, #8a8478);
  --edition-a: light-dark(#1f62b8, #7db4f8);
  --edition-b: light-dark(#b8530a, #f7a55c);
  --own: light-dark(#8239b3, #d0a0f2);
  --smooth: light-dark(#18804a, #62cf93);
  --caution: light-dark(#8a6500, #e9c457);
  --crossing: light-dark(#0b7782, #5fcdd8);
  --trouble: light-dark(#cc2333, #ff8189);
  --trouble-wash: light-dark(#fde7e7, #472426);
  --highlighter: light-dark(#fdeb9e, #57491a);
}

/* Whatever comes from an edition, or from the teacher, takes its color from --tone. */
.from-a { --tone: var(--edition-a) }
.from-b { --tone: var(--edition-b) }
.from-both { --tone: var(--ink) }
.from-own { --tone: var(--own) }

.segmented > button { padding-inline: 10px; white-space: nowrap }
.segmented > .toned { color: var(--tone) }
.segmented > .toned[aria-pressed="true"] { background: var(--tone); color: var(--paper) }

@page { margin: 16mm }

@media print {
  :root { color-scheme: light; background: white }
  body { background: none; color: black }
}

/* On a narrow screen, the keyboard covers the bottom of the window. */
@media (width < 960px) and (height >= 600px) {
  :root { scroll-padding-bottom: 310px }
}
