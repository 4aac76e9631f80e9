import ./screen { Screen }

view Page() {
  <main class="game">
    <h1>"Hay Past the Cat"</h1>
    <div class="stage"><Screen/></div>
  </main>
}
