// The page's name, and the controls that belong to no one tank.

pub view TopBar() {
  <header>
    <h1>"Darkroom Bath Board"</h1>
  </header>
}
