import ./welcome { Welcome }

view Page() {
  <div class="page">
    <header>
      <img src="/icon.svg" alt="" width="28" height="28"/>
      <strong>"Keyboard Soldering Guide"</strong>
    </header>
    <Welcome/>
  </div>
}
