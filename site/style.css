@import "stet/look";

@palette { color: #3fc9b8 }

:root {
  --font-heading: "Iowan Old Style", "Palatino Linotype", Palatino, Georgia, serif;
  --font-size: 14px;
  --radius: 10px;
  --soil: #121810;
  --bark: #1b2318;
  --twig: #333f2c;
  --paper: #efe8d4;
  --lichen: #a9b39a;
  --dew: #5fd8cc;
  --sun: #f0a060;
  --spore: #ffd45c;
  --glass: rgb(12 17 11 / 0.78);
}

body { background: var(--soil); color: var(--paper) }

.app {
  --foreground: var(--paper);
  --muted-foreground: var(--lichen);
  --border: var(--twig);
  --primary: var(--dew);
  --primary-foreground: #06201d;
  display: grid;
  grid-template-rows: auto minmax(0, 1fr);
  gap: 12px;
  height: 100dvh;
  min-height: 600px;
  max-width: 1800px;
  margin-inline: auto;
  padding: 12px 16px 16px;
  background: var(--soil);
  color: var(--paper);
}

.masthead { display: flex; flex-wrap: wrap; align-items: baseline; gap: 2px 16px }
.masthead h1 { margin: 0; font-size: 26px; font-weight: 500; font-style: italic }
.masthead p { color: var(--lichen) }

main { display: grid; grid-template-columns: minmax(0, 1fr) 404px; gap: 16px }
main.editing { grid-template-columns: minmax(0, 1fr) max(404px, 42%) }

.theater { display: flex; flex-direction: column; gap: 10px; min-height: 0; margin: 0; padding: 0 }

/* The ground and its patches, on both maps. They keep their colors in high contrast too. */
.on-moss, .on-leaves { forced-color-adjust: none }
.on-moss { background: #33502a; fill: #33502a }
.on-leaves { background: #8a5228; fill: #8a5228 }

/* Your glade has a row of buttons above its picture. */
.app:has(.making) { min-height: 660px }

/* On a narrow screen the workbench goes below the glade, and the page scrolls. */
@media (max-width: 980px) {
  .app { height: auto; grid-template-columns: minmax(0, 1fr); padding-inline: 10px }
  main, main.editing { grid-template-columns: minmax(0, 1fr) }
}

@media (981px <= width <= 1180px) {
  .masthead p { display: none }
}

/* Seven glades and their marks can need the room that the tagline has. */
@media (width > 1180px) {
  .masthead p { flex: 1 1 0; min-width: 0; overflow: hidden; text-overflow: ellipsis; white-space: nowrap }
}
