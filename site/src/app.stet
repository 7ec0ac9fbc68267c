import ./views/workbench { Workbench }

view Page() {
  <div class="page">
    <header class="masthead"><h1>"The Speckled Popcorn Patch"</h1></header>
    <main><Workbench/></main>
  </div>
}
