.app {
  display: grid;
  grid-template: "top top" auto "score side" minmax(0, 1fr) "dock side" auto / minmax(0, 1fr) 340px;
  height: 100dvh;
  background: var(--desk);
}
main {
  grid-area: score;
  display: grid;
  grid-template-columns: minmax(0, 1fr);
  align-content: start;
  gap: 12px;
  padding: 12px 20px 20px;
  overflow-y: auto;
  scroll-padding: 64px 0 12px;
}

@media (width < 1240px) {
  .app { grid-template-areas: "top top" "score side" "dock dock" }
}

@media (width < 960px) {
  .app { display: flex; flex-direction: column; height: auto; min-height: 100dvh }
  main { padding: 10px; overflow: visible }
}

@media print {
  .app { display: none }
}
