import icons { Icon }
import widgets/tooltips
import ./views/offer_list { OfferList }
import ./views/test_bench { TestBench }

view Page() {
  <div class="app">
    <header class="top-bar screen-only">
      <h1><Icon name={icons.layers}/>"Discount Stacking Tester"</h1>
    </header>
    <div class="workspace">
      <OfferList/>
      <main><TestBench/></main>
    </div>
    <tooltips.Tooltips/>
  </div>
}
