// Groups of tiles, in which small groups share a row.
pub view Board(children: view()) { <div class="board">children()</div> }

// `tone` is "success", "warning", "danger" or "plain".
pub view TileGroup(
  heading: Str,
  meaning: Str,
  tone: Literal,
  count: Int,
  children: view(),
  ...section,
) {
  <section class="stack tone-{tone} span-{min(count, 3)}" ...>
    <hgroup><h2>{heading}</h2><p>{meaning}</p></hgroup>
    <div class="tiles">children()</div>
  </section>
}
