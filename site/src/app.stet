import ./views/board { Board }

view Page() {
  <main class="light">
    <header>
      <h1>"Draw a " <em>"hit’s"</em> " career"</h1>
      <p>"Four good bars and no song? Draw its climb up the chart, and hear the whole track."</p>
    </header>
    <Board/>
  </main>
}
