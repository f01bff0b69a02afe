.occasion { color: #86381f; font-size: 0.78em; letter-spacing: 0.14em; text-transform: uppercase }
h2 small { color: #6a5646; font-size: 0.55em; font-style: italic; white-space: nowrap }
.story { color: inherit; font-size: 1.08em; font-style: italic }
.controls { color: #6a5646; font-size: 0.88em }
.for-fun { color: #86381f }

.bring { display: flex; align-items: center; justify-content: center; gap: 0.6em; min-width: 0; font: inherit }

/* Some phones zoom in on a field whose text is any smaller, and would stay zoomed for the solo. */
.bring select { width: auto; min-width: 0; background-color: #fffaf0; font-size: 16px; text-overflow: ellipsis }

.score { display: block; width: 100%; height: auto }
.score rect { stroke: #2a1c1a; stroke-width: 1.2 }
.score text { fill: #6a5646; font-size: 12px }

.legend {
  display: grid;
  grid-template-columns: repeat(3, 1fr);
  gap: 0.6em;
  padding: 0.8em 0;
  border-block: 1px solid #cdb98f;
  font-size: 0.88em;
  list-style: none;
}
.legend li { margin: 0 }
.legend svg { display: block; width: 100%; height: auto; margin-bottom: 0.3em }

@media (forced-colors: active) {
  .score rect { stroke: CanvasText }
  .score text { fill: CanvasText }
}
