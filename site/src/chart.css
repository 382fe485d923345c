.chart { display: grid; gap: 2rem; margin: 0; padding-block-start: 1.25rem; break-inside: avoid; font-size: .8rem; color: var(--muted-foreground) }
.plot { position: relative; height: 13rem; margin-inline: 3.25rem .75rem; direction: ltr }
.plot > * { position: absolute }
.level, .owed { inset-inline: 0; border-block-start: 1px solid var(--border) }
.level span { position: absolute; right: calc(100% + .5rem); translate: 0 -50%; white-space: nowrap }
.owed { border-block-start: 1px dashed var(--muted-foreground) }
.owed span { position: absolute; bottom: .15rem; left: .25rem; background: var(--background); color: var(--foreground) }
.month { top: 100%; padding-block-start: .45rem; translate: -50%; white-space: nowrap }
.month::before { content: ""; position: absolute; top: 0; left: 50%; height: .35rem; border-left: 1px solid }

svg { inset: 0; width: 100%; height: 100%; overflow: visible }
polygon { fill: var(--primary-text); opacity: .12 }
polyline { fill: none; stroke: var(--primary-text); stroke-width: 2.5px; vector-effect: non-scaling-stroke }

.dot {
  display: grid; place-content: center; width: .8rem; height: .8rem; print-color-adjust: exact;
  border: 2px solid var(--not-yet); border-radius: 50%; background: var(--background);
  font-size: .7rem; font-weight: 600; color: var(--foreground);
}
.dot.met { border-color: var(--yes); background: var(--yes); color: var(--background) }
.dot:not(:empty) { width: 1.2rem; height: 1.2rem }
.plot .dot { translate: -50% 50%; outline: 1px solid var(--background) }

figcaption { display: flex; flex-wrap: wrap; gap: .25rem 1.25rem; margin-inline-start: 3.25rem }
figcaption span { display: flex; align-items: center; gap: .4rem }
.line { width: 1.1rem; border-block-start: 2.5px solid var(--primary-text) }
