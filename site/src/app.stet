import ./ocean { Ocean }

view Page() {
  <main class="stage dark">
    <Ocean/>
    <header class="masthead">
      <h1>"Color the Reef Again"</h1>
    </header>
    <div class="board"></div>
  </main>
}
