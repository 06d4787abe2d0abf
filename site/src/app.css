.app {
  display: grid;
  grid-template: "top top" auto "score side" minmax(0, 1fr) "dock side" auto / minmax(0, 1fr) 340px;
  height: 100dvh;
  background: var(--desk);
}
main {
  grid-area: score;
  display: grid;
  grid-template-columns: minmax(0, 1fr);
  align-content: start;
  gap: 12px;
  padding: 12px 20px 20px;
  overflow-y: auto;
}

@media print {
  .app { display: none }
}
