h2 { margin: 0 0 8px; font-size: 15px }
ul { display: grid; gap: 6px; margin: 0; padding: 0; list-style: none; font-size: 13px }
li { display: grid; grid-template-columns: 30px minmax(0, 1fr); align-items: center; gap: 8px; margin: 0; min-height: 22px }
.ring {
  display: grid;
  place-content: center;
  justify-self: center;
  width: 22px;
  height: 22px;
  border: 2px solid var(--tone);
  border-radius: 50%;
  color: var(--tone);
  font-size: 12px;
  font-weight: 700;
}
.implied { border-style: dotted }
.sample { margin-left: 4px }
.pinned { background: var(--tone) }
.smooth { border-top: 2px solid var(--smooth); rotate: -25deg }
.effortful { border-top: 1px dashed var(--smooth); rotate: -25deg }
.route { height: 16px; border-radius: 8px; background: var(--highlighter) }
