// The top of a dialog that's there to be read: its title, and a button to close it.

pub view DialogHeader(title: Str, on.close) {
  <header>
    <h2>{title}</h2>
    <button class="ghost" on.click={on.close()}>"Close"</button>
  </header>
}
