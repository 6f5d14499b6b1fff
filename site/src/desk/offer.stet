// A box at the top of the catalog, with `children` for its buttons, which share a line.
pub view Offer(title: Str, status: Str, children: view()) {
  <div class="offer">
    <h3>{title}</h3>
    <p role="status">{status}</p>
    <div class="buttons">children()</div>
  </div>
}
