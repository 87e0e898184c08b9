import ./ui/touch_step { TouchStep }

view Page() {
  <div class="app">
    <header><h1>"Touchable Stage Plan"</h1></header>
    <main><TouchStep/></main>
  </div>
}
