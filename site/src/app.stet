import icons { Icon }
import ./views/test_bench { TestBench }

view Page() {
  <div class="app">
    <header class="top-bar screen-only">
      <h1><Icon name={icons.layers}/>"Discount Stacking Tester"</h1>
    </header>
    <div class="workspace">
      <main><TestBench/></main>
    </div>
  </div>
}
