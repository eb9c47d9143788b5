.paste-field {
  --code-min-height: 13rem;
  --code-max-height: 13rem;
  display: grid;
  grid-template-columns: minmax(0, 1fr);
  align-content: start;
  gap: 0.4rem;
}

header { display: flex; align-items: baseline; justify-content: space-between }
h3, p { margin: 0 }
h3 { font-size: 1rem }
p { min-height: 2lh; font-size: 0.85rem }

.problems { margin: 0; padding: 0; font-size: 0.85rem; list-style: none; overflow-wrap: anywhere }
.problems li { margin: 0 }
