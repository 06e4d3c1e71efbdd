import ./views/stage { Stage }

view Page() {
  <div class="app dark">
    <header class="masthead"><h1>"Parade Formation Painter"</h1></header>
    <main><Stage/></main>
  </div>
}
