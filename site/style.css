@import "stet/look";

@palette { color: #b8372b; gray: warm }

:root {
  --font-heading: "Iowan Old Style", "Palatino Linotype", Palatino, Georgia, serif;
  --radius: 12px;
  --paper: #fcf6e8;
  --ink: #33241a;
  --brace: #b8372b;
  --gold: #ffc933;
  --lit: #35a4ff;
  --deep-blue: #1259b8;
}

/* The scene spills out of the stage, to fill the window behind the header and the tray. */
main {
  display: grid;
  grid-template: auto minmax(0, 1fr) auto / minmax(0, 1fr);
  height: 100dvh;
  min-height: 18rem;
  overflow: clip;
  color: var(--ink);
  background: linear-gradient(var(--sky), var(--horizon) 62%);
  --outline: #23405c;
  --cloud-opacity: 0.7;
}

.stage {
  width: 100%;
  height: 100%;
  overflow: visible;
  container-type: size;
  touch-action: none;
  user-select: none;
  -webkit-user-select: none;
}

/* A tag's disc is 36 units across, and grows where that would be under 28 pixels. The tangent of
   an atan2 is the way to divide one length by another. */
@property --stage-width { syntax: "<length>"; inherits: false; initial-value: 0px }
@property --stage-height { syntax: "<length>"; inherits: false; initial-value: 0px }

.wall {
  --stage-width: 100cqw;
  --stage-height: 100cqh;
  --units-in-pixel: max(
    tan(atan2(var(--view-width) * 1px, var(--stage-width))),
    tan(atan2(var(--view-height) * 1px, var(--stage-height)))
  );
  --least-tag-scale: calc(var(--units-in-pixel) * 28.1 / 36);
  --tag-scale: max(1, var(--least-tag-scale));
}

@media (width < 40rem) {
  .wall { --tag-scale: max(1.2, var(--least-tag-scale)) }
}

h2, h3 { font-family: var(--font-heading) }

dialog { background: var(--paper) }
dialog header { display: flex; justify-content: space-between; align-items: start; gap: 1rem }
dialog header h2 { margin: 0; font-size: 1.5rem }

/* This is a small screen whose browser has a font of over 16 pixels. A query can't compare two
   lengths, so it asks for a width that's impossible at 16, and certain at any more. */
@media (width < calc((1rem - 16px) * 10000)) and ((width < 44rem) or (height < 30rem)) {
  :root { --text: large; --spacing: 4px; --icon-button-size: 48px }
}

/* With large text, rows wrap and the page scrolls down. What has no words doesn't grow with them. */
@container style(--text: large) {
  /* The scene keeps the height at which a wall's tags start apart, unless that hides the tray. */
  main { grid-template-rows: auto minmax(min(400px, 66svh), 1fr) auto; height: auto; min-height: 100dvh }

  /* A finger scrolls the page from the scenery, and never from the wall, which has to be a block
     for `touch-action` to apply. */
  .stage { touch-action: pan-y }
  .wall { display: block; touch-action: none }

  dialog { width: min(27rem, 100vw - 16px); max-width: none; max-height: calc(100dvh - 16px); padding: 12px }
  dialog header { flex-wrap: nowrap; gap: 8px }
  dialog header h2 { font-size: 1.15rem }
  dialog header button { min-height: 2rem; padding-inline: 12px }
}

/* The look would put the theme's highlighted text on our own cream, so the open wall gets a frame. */
@media (forced-colors: active) {
  dialog button.plain[aria-current] { forced-color-adjust: auto; color: ButtonText; border: 3px solid Highlight }
}

.spring {
  --sky: #9ccbe6; --horizon: #f8ecd6; --sun: #fff8dc; --peaks: #b3bfd6; --hills: #a9c6a4;
  --grass: #b4cf85; --near-grass: #9dbf72; --tuft: #7da357;
}

.summer {
  --sky: #5fb0e5; --horizon: #dcf1f2; --sun: #fffbe0; --peaks: #93b6cf; --hills: #7fb58b;
  --grass: #8fc16a; --near-grass: #76ad59; --tuft: #578f43;
}

.autumn {
  --sky: #e2a891; --horizon: #fde6b4; --sun: #fff3cf; --peaks: #c39a9a; --hills: #cda36f;
  --grass: #dfbb6b; --near-grass: #cfa555; --tuft: #a97f38;
}

.winter {
  --sky: #93a3d6; --horizon: #f0d3d6; --sun: #fdfbf2; --peaks: #9ba3cb; --hills: #c3c9e4;
  --grass: #eef1f9; --near-grass: #dde3f2; --tuft: #aab3cf; --cloud-opacity: 0.35;
}
