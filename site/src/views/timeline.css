/* ribbons.stet draws with these same three sizes. */
.timeline { --lane-height: 76px; --strip-top: 22px; --strip-height: 28px }

.legend { display: flex; flex: 1; flex-wrap: wrap; gap: 0 1rem; min-width: 12rem; margin: 0 0 0 0.75rem; padding: 0; list-style: none }
.legend li { margin: 0; color: var(--muted-foreground); font-size: 0.86rem; white-space: nowrap }
.legend li::before { content: ""; display: inline-block; width: 0.7em; height: 0.7em; margin-right: 0.45em; border-radius: 2px; background: var(--swatch) }
.ready { --swatch: var(--ready) }
.missing { --swatch: var(--missing) }
.spare { --swatch: var(--spare) }
.spoiled { --swatch: var(--spoiled) }

.tracks { display: grid; grid-template-columns: 8.5rem minmax(0, 1fr); flex: 1; padding: 0.75rem 0 0 0.9rem }
#strips { padding-inline: 1.4rem; overflow: auto hidden }
.lanes { position: relative; isolation: isolate }
.delivered { --mark: var(--traced) }
.source { --mark: var(--spoiled) }

.lane-name { display: flex; flex-direction: column; justify-content: start; align-items: stretch; gap: 0; width: 100%; height: var(--lane-height); padding: 17px 0 0; text-align: start; line-height: 1.35 }
.lane-name strong { overflow: hidden; text-overflow: ellipsis; white-space: nowrap }
.lane-name small { color: var(--muted-foreground) }
.lane-name .short { color: var(--missing) }
.no-frames { height: var(--lane-height); margin: 0; padding-top: 26px; color: var(--muted-foreground) }

@media (max-width: 600px) {
  .tracks { grid-template-columns: 5.5rem minmax(0, 1fr); font-size: 0.86rem }
  #strips { padding-inline: 1rem }
  .legend { order: 1; flex-basis: 100%; margin: 0 }
}
